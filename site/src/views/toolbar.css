.toolbar { display: flex; align-items: center; gap: 8px 16px; min-height: 60px; padding: 8px 16px 8px 12px }
.segmented { flex: none; background: var(--background) }
button[aria-pressed="true"] { background: var(--primary); color: var(--primary-foreground) }
