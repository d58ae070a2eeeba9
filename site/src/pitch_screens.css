form { max-width: none }
.choices { display: grid; gap: .4rem; align-content: start }
.choices .badge { flex: none; margin-inline-start: auto }
.abstract { min-height: 14rem }
