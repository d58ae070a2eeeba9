h2 { outline: none }
.list { margin-top: .25rem }
footer { justify-content: end }
