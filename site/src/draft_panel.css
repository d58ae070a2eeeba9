.draft { margin-top: 1rem }
