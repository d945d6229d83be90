nav { display: flex; gap: 2px; padding: 3px; border-radius: 11px; background: var(--card) }
nav button { color: var(--muted-foreground) }
nav button[aria-pressed="true"] { background: var(--border); color: var(--foreground) }
.row button { flex: 1 }
.stars, .stars span { display: flex }
.stars :global(svg) { width: 11px; height: 11px; color: #506985; fill: currentColor }
.earned :global(svg) { color: var(--primary) }
