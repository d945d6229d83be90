nav { display: flex; gap: 2px; padding: 3px; border-radius: 11px; background: var(--card) }
nav button { color: var(--muted-foreground) }
nav button[aria-pressed="true"] { background: var(--border); color: var(--foreground) }
.row button { flex: 1 }
