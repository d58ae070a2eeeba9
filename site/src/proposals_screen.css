/* Cards that are side by side share their rows, so their titles line up however long a topic is. */
.cards > li { grid-row: span 3 }
.cards > .proposal { display: grid; grid-template: subgrid / minmax(0, 1fr) }
.proposal > .stack { --gap: .6rem; align-self: start }
.standing { flex-wrap: nowrap; align-items: baseline; align-self: start }
.standing .badge { flex: none }
