.instruments { display: grid; grid-template-columns: 124px 1fr; align-items: center; gap: 16px }
svg { width: 100% }
.face { fill: #0b1522; stroke: var(--border); stroke-width: 2 }
line { stroke-width: 3; stroke-linecap: round }
text { fill: var(--foreground); font-size: 10px; text-anchor: middle; dominant-baseline: central }
.side { fill: var(--muted-foreground); font-size: 9.5px }
.needle { fill: #fff }
.hub { fill: var(--border) }
dl { display: grid; gap: 6px; margin: 0 }
dl > div { display: flex; align-items: baseline; justify-content: space-between; gap: 4px }
dt, small { color: var(--muted-foreground); font-size: 0.85rem; font-weight: 400; white-space: nowrap }
dd { margin: 0; font-size: 1.25rem; font-weight: 650; font-variant-numeric: tabular-nums; white-space: nowrap }

@media (prefers-reduced-motion: no-preference) {
  .needle { transition: rotate 120ms linear }
}

@media (max-width: 960px) {
  .instruments { grid-template-columns: 48px 1fr }
  text { display: none }
  dl { grid-template-columns: repeat(3, 1fr) }
  dl > div { display: grid; gap: 0; line-height: 1.2 }
}
