.outcomes div { min-width: 0; overflow-wrap: anywhere }
.outcomes small { display: block }
.outcomes .badge { flex: none }
