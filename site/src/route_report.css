.headline { font-size: 1.5rem }
