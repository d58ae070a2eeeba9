.ratings { padding-top: 1.25rem; border-top: 1px solid var(--border) }
form { max-width: none }
