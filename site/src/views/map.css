.window { position: relative }

canvas {
  position: absolute;
  width: 100%;
  height: 100%;
  background: linear-gradient(#1d4673, #4a86b8 55%, #a9cbe0);
  scroll-margin-top: 115px;
  touch-action: none;
  cursor: crosshair;
}

/* The camera leaves just this much room for the zoom buttons. */
.window :global(.zoomable-buttons) { display: flex; inset: auto var(--button-margin) var(--button-margin) auto; gap: var(--button-gap) }
.window :global(.zoomable-buttons button) { width: var(--button-size); height: var(--button-size); min-width: 0; min-height: 0 }
.stacked :global(.zoomable-buttons) { flex-direction: column }

.grabbable { cursor: grab }

canvas:focus-visible { outline-offset: -3px }

/* Bringing the map into view brings the log too, and as much of the toolbar as there's room for. */
@media (max-width: 640px) and (orientation: portrait) {
  canvas { scroll-margin-block: calc(var(--above-log) - var(--map-height) + 1px) calc(var(--log-height) + 12px) }
}
