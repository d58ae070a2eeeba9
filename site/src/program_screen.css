.download small { font-size: .75rem }
.tracks { grid-template-columns: repeat(auto-fill, minmax(min(26rem, 100%), 1fr)) }
.list a { color: inherit; font-weight: 500; text-decoration: none }
.list a:hover { text-decoration: underline }
.gap { padding: .7rem 1rem; border: 2px dashed var(--missing-edge); border-radius: var(--radius); background: var(--missing-fill); color: var(--missing-text) }
details { border: 0 }
summary { color: var(--muted-foreground) }

/* Side by side on a phone, a talk's badges and its button would leave the title no room. */
.standing { display: flex; flex: none; align-items: center; gap: .35rem .5rem }
@media (width < 30rem) { .standing { flex-direction: column; align-items: end } }
