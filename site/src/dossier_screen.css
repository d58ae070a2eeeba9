.abstract { margin-bottom: 1rem; font-size: 1.1rem }
