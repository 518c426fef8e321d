h2 { margin-bottom: 0.75rem }
