.hero { display: grid; gap: 2rem 4rem; align-items: center; padding-block: 1rem }
@media (width > 56rem) { .hero { grid-template-columns: 1fr 28rem } }
h1 { font-size: clamp(2.25rem, 5vw, 3.5rem); line-height: 1.05 }
h2 { font-size: 1.6rem }
.lead { font-size: 1.1rem }
.facts { display: grid; gap: .35rem; color: var(--muted-foreground) }
.facts p { display: flex; align-items: center; gap: .5rem; margin: 0 }

.card { border: 2px dashed var(--missing-edge); background: var(--missing-fill); box-shadow: none }
.room { font-weight: 600; color: var(--missing-text) }
.room b { font: 600 1.75rem/1 var(--font-heading) }
.card footer { display: grid; gap: .75rem; justify-items: start }

.explanation p { margin-top: .35rem; color: var(--muted-foreground) }
