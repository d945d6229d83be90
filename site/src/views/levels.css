nav { display: flex; gap: 2px; padding: 3px; border-radius: 11px; background: var(--card) }
nav button { color: var(--muted-foreground) }
nav button[aria-pressed="true"] { background: var(--border); color: var(--foreground) }
.stars, .stars span { display: flex }
.stars :global(svg) { width: 11px; height: 11px; color: #506985; fill: currentColor }
.earned :global(svg) { color: var(--primary) }

@media (max-width: 960px) {
  nav { order: 1; width: 100% }
  nav button { flex: auto }
}

@media (max-width: 640px) {
  nav button { flex-direction: column; gap: 2px; height: auto; padding: 4px 2px; font-size: 0.8rem }
}
