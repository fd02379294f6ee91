.legend { display: grid; gap: 0.3rem; margin: 0; padding: 0; list-style: none }
li { display: flex; align-items: center; gap: 0.5rem; min-width: 0; margin: 0 }
.numeral { flex: none; width: 1.35rem; border-radius: 50%; background: var(--hue); color: var(--ink); font-size: 0.85rem; font-weight: 700; line-height: 1.35rem; text-align: center; forced-color-adjust: none }
.name { min-width: 0; overflow-wrap: anywhere; white-space: pre-wrap }
.percentage { margin-inline-start: auto; font-variant-numeric: tabular-nums }
