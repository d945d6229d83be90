.window { position: relative }

canvas {
  position: absolute;
  width: 100%;
  height: 100%;
  background: linear-gradient(#1d4673, #4a86b8 55%, #a9cbe0);
  scroll-margin-top: 115px;
  touch-action: none;
  cursor: crosshair;
}

.grabbable { cursor: grab }

canvas:focus-visible { outline-offset: -3px }
