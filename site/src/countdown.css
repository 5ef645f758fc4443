.countdown { --charge: #fbbf24; display: grid; gap: .75rem; align-content: start }
.critical { --charge: #f87171 }
h1 {
  display: flex; gap: .5rem; align-items: center;
  font-size: .875rem; letter-spacing: .08em; color: var(--charge);
}
p { margin: 0 }
.figure { display: flex; flex-wrap: wrap; gap: 0 1rem; align-items: baseline }
[role=timer] {
  font-size: clamp(4.5rem, 10vw, 6.5rem); font-weight: 700; line-height: .95;
  letter-spacing: -.03em; font-variant-numeric: tabular-nums; color: var(--charge);
}
.unit, .source { color: var(--muted-foreground) }
.source strong { color: var(--foreground) }
.gauge { height: .75rem; border-radius: .25rem; background: #ffffff1f; overflow: hidden }
.gauge div { height: 100%; background: var(--charge) }
.stale { color: var(--charge); font-weight: 600 }
.banner {
  display: flex; gap: .5rem; align-items: center;
  padding: .75rem 1rem; border-radius: var(--radius);
  background: #fbbf24; color: #1c1917; font-weight: 600; font-variant-numeric: tabular-nums;
  text-decoration: none;
}
