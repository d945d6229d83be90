.log { grid-area: chart; padding: 10px 0; border-radius: 14px; background: var(--card) }
header { display: flex; flex-wrap: wrap; align-items: center; justify-content: space-between; gap: 2px 18px; padding: 0 16px 4px }
.log :global([role="tablist"]) { margin: 0 }
.log :global([role="tabpanel"]) { margin: 0; padding: 0 }
.keys { display: flex; flex-wrap: wrap; gap: 2px 18px }
#chart-window { display: flex; overflow-x: auto }
canvas { display: block; width: 100%; height: clamp(90px, 14vh, 170px); outline: none; cursor: crosshair }
#chart-window:has(:focus-visible) { border-radius: 6px; outline: 2px solid var(--primary) }

/* The chart scrolls under its scales. A figure's line is twice the chart's end_margin, to center it on the grid. */
.scale { position: sticky; display: grid; flex: none; align-content: space-between; width: var(--scale-width); padding: 0 4px; background: var(--card); font: 600 12px/18px system-ui, sans-serif; white-space: nowrap; pointer-events: none }
.scale.heights { left: 0; margin-right: calc(-1 * var(--scale-width)); color: #fff; text-align: right }
.scale.climbs { right: 0; margin-left: calc(-1 * var(--scale-width)); color: var(--muted-foreground) }

.key { color: var(--muted-foreground); font-size: 0.85rem }
.key::before { content: ""; display: inline-block; width: 16px; margin-right: 6px; vertical-align: middle }
.key.height::before { border-top: 2.5px solid #fff }
.key.sketch::before { border-top: 2.5px solid #b79bff }
.key.gauge::before { height: 10px; background: linear-gradient(90deg, #4285e0, #f0f4f0, #ffd64a, #de1840) }
input { width: 100%; max-width: none }

/* On an upright phone, the log has a fixed share of the screen, and the map has the rest. */
@media (max-width: 640px) and (orientation: portrait) {
  .log { display: grid; grid-template: auto minmax(0, 1fr) / minmax(0, 1fr); height: var(--log-height); padding: 0 0 4px }
  .log :global([role="tabpanel"]) { display: grid; grid-template: minmax(0, 1fr) auto / minmax(0, 1fr) }
  .log :global([role="tablist"]) { gap: 14px }
  .log :global([role="tab"]) { font-size: 0.87rem }
  header { display: grid; justify-content: stretch; gap: 4px; padding: 0 10px 2px }
  canvas { height: 100% }
  .keys { justify-content: space-between; gap: 0 6px }
  .key { font-size: 0.7rem }
  .key::before { width: 10px; margin-right: 4px }
}
