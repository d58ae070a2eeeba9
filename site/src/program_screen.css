.tracks { grid-template-columns: repeat(auto-fill, minmax(min(26rem, 100%), 1fr)) }
.list a { color: inherit; font-weight: 500; text-decoration: none }
.list a:hover { text-decoration: underline }
.gap { padding: .7rem 1rem; border: 2px dashed var(--missing-edge); border-radius: var(--radius); background: var(--missing-fill); color: var(--missing-text) }
details { border: 0 }
summary { color: var(--muted-foreground) }
