.panel {
  display: flex; flex-wrap: wrap; gap: 1.5rem 3rem; padding: clamp(1rem, 3vw, 1.75rem);
  border: 1px solid var(--border); border-radius: calc(var(--radius) * 2);
  background: #1c1917; color: var(--foreground);
}
.panel > :global(*) { flex: 1 1 21rem; min-width: 0 }
.panel > :global(:first-child) { flex: 4 1 24rem }
.panel .stack { --gap: .75rem }
.quiet :global(svg) { width: 3rem; height: 3rem; color: #4ade80 }
.quiet h1 { font-size: 2.25rem }
.progress { font-size: 1.5rem; font-weight: 600; color: #fbbf24 }
.quiet strong { color: var(--foreground) }
