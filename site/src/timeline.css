.track {
  position: relative; height: 1.5rem; overflow: hidden;
  border-radius: .25rem; background: var(--muted);
}
.bar, .elapsed, .margin { position: absolute; inset-block: 0 }
.bar { inset-block: .25rem; min-width: 3px; border-radius: .1875rem; background: var(--job-color) }
.elapsed {
  left: 0; border-right: 2px solid var(--foreground);
  background: color-mix(in srgb, var(--foreground) 9%, transparent);
}
.margin {
  right: 0; background: repeating-linear-gradient(135deg, #ef444466 0 2px, transparent 2px 6px);
}

/* "Now" has a line to itself, so that it never covers the times at the ends. */
.axis { position: relative; display: flex; justify-content: space-between; padding-bottom: .5lh }
.now {
  position: absolute; top: 1lh; translate: -50%; padding-inline: .5rem; border-radius: 1rem;
  background: var(--foreground); color: var(--background);
}
