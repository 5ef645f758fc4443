.log { display: grid; gap: .5rem; padding: 0; list-style: none }
li { display: flex; align-items: baseline; margin: 0; overflow-wrap: anywhere }
li > :global(button) { flex: none; margin-inline-start: .75rem }
time { flex: 0 0 3.25rem; color: var(--muted-foreground); font-variant-numeric: tabular-nums }
