.choices { display: grid; gap: .4rem; align-content: start }
.choices label { display: flex; align-items: center; gap: .6rem; width: auto; padding: .65rem .8rem; border: 1px solid var(--border); border-radius: var(--radius); cursor: pointer }
.choices label:has(:checked) { border-color: var(--primary); background: var(--accent) }
.choices .badge { flex: none; margin-inline-start: auto }
.abstract { min-height: 16rem }
