ul { display: grid; gap: 6px; margin: 0; padding: 0; list-style: none }
li { margin: 0 }
.stars li { display: flex; align-items: center; gap: 8px; color: var(--muted-foreground) }
.stars :global(svg) { width: 20px; height: 20px }
.stars .earned { color: var(--foreground) }
.stars .earned :global(svg) { color: var(--primary); fill: currentColor }
.findings { padding-top: 12px; border-top: 1px solid var(--border); line-height: 1.35 }
small { display: block; color: var(--muted-foreground) }
