/* Its height is fixed, so that a mark's text can't move the map under the pointer. */
.mark-bar { display: flex; align-items: center; gap: 4px; height: 2.3rem; padding: 4px 16px 0 }
p { flex: 1; margin: 0; font-variant-numeric: tabular-nums; line-height: 1.2 }
b { color: #3df5e0 }
b, span:not(.muted) { white-space: nowrap }
.predicted { color: #cdb9ff }
button { flex: none; touch-action: manipulation }

@media (max-width: 640px) {
  .mark-bar { height: 3.2rem; padding: 2px 6px 0 10px }
  p { font-size: 0.8rem }
}
