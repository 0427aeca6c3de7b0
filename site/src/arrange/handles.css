.handles { position: absolute; inset: 0; touch-action: none; }

.handle { fill: transparent; stroke-width: 2; stroke-linejoin: round; cursor: grab; outline: none; }
.handle.hovered { stroke: #22322f44; stroke-dasharray: 5 5; }
.handle[aria-pressed="true"] { stroke: #22322fbb; stroke-dasharray: 5 5; }
.handle:focus-visible { stroke: var(--fear); stroke-dasharray: none; }
.carrying, .carrying .handle { cursor: grabbing; }

.tape, .bully-ring { pointer-events: none; }
.tape line { stroke: #55679788; stroke-width: 2.5; stroke-dasharray: 0 8; stroke-linecap: round; }
.bully-ring { fill: #b23a2b0f; stroke: #b23a2b66; stroke-width: 1.5; }

.tape text {
  font: italic 17px var(--font-heading);
  fill: #3c4b75;
  text-anchor: middle;
  /* A rim of snow keeps it clear in front of a feeder or a pile. */
  stroke: #eef2fa;
  stroke-width: 0.2em;
  stroke-linejoin: round;
  paint-order: stroke;
  /* It slides just far enough to stay in the picture. 50% is half its own width, in any font. */
  transform-box: fill-box;
  translate: clamp(50% + 6px - var(--room-left), 0px, var(--room-right) - 50% - 6px);
}

@media (35rem <= width <= 62rem) and (min-aspect-ratio: 3/2) {
  .tape text { font-size: 24px; }
}

@media (max-width: 40rem) {
  .tape text { font-size: 26px; }
}
