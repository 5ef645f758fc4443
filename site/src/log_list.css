.log { display: grid; gap: .5rem; padding: 0; list-style: none }
li { display: grid; grid-template-columns: 3.25rem 1fr; margin: 0; overflow-wrap: anywhere }
time { color: var(--muted-foreground); font-variant-numeric: tabular-nums }
