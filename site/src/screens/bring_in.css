.outcomes div { min-width: 0; overflow-wrap: anywhere }
.outcomes small { display: block }
.outcomes .badge { flex: none }
h2 { margin-bottom: 0.75rem }
