.legend { display: grid; gap: 0.3rem; margin: 0; padding: 0; list-style: none }
li { display: flex; align-items: center; gap: 0.5rem; min-width: 0; margin: 0 }
.name { min-width: 0; overflow-wrap: anywhere; white-space: pre-wrap }
.percentage { margin-inline-start: auto; font-variant-numeric: tabular-nums }
