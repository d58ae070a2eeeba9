form { max-width: none; margin-top: 1.5rem }
.choices { display: grid; gap: .4rem; align-content: start }
.choices .badge { flex: none; margin-inline-start: auto }
.abstract { min-height: 14rem }
