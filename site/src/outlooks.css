.badges { display: inline-flex; flex-wrap: wrap; gap: .25rem }
