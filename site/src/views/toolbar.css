/* Its height is fixed, so that a longer piece of advice can't move the map under the pointer. */
.toolbar { display: flex; align-items: center; gap: 8px 16px; height: 64px; padding: 0 16px 0 12px }
.segmented { flex: none; background: var(--background) }
button[aria-pressed="true"] { background: var(--primary); color: var(--primary-foreground) }

@media (max-width: 1240px) {
  .toolbar { font-size: 0.87rem }
}

@media (max-width: 640px) {
  .toolbar { display: grid; height: auto; grid-template-rows: auto 3.6rem; padding: 8px 10px }
  .segmented { display: flex }
  button { flex: 1 }
}
