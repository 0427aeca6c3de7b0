.handles { position: absolute; inset: 0; touch-action: none; }

.handle { fill: transparent; stroke-width: 2; stroke-linejoin: round; cursor: grab; outline: none; }
.handle:hover { stroke: #22322f44; stroke-dasharray: 5 5; }
.handle[aria-pressed="true"] { stroke: #22322fbb; stroke-dasharray: 5 5; }
.handle:focus-visible { stroke: var(--fear); stroke-dasharray: none; }
.carrying, .carrying .handle { cursor: grabbing; }

.tape, .bully-ring { pointer-events: none; }
.tape line { stroke: #55679788; stroke-width: 2.5; stroke-dasharray: 0 8; stroke-linecap: round; }
.tape text { font: italic 17px var(--font-heading); fill: #3c4b75; text-anchor: middle; }
.bully-ring { fill: #b23a2b0f; stroke: #b23a2b66; stroke-width: 1.5; }

/* On a sideways phone the labels are larger, so one at the lawn's edge runs onto the frame. */
@media (35rem <= width <= 62rem) and (min-aspect-ratio: 3/2) {
  .handles { overflow: visible; }
  .tape text { font-size: 24px; }
}

@media (max-width: 40rem) {
  .tape text { font-size: 26px; }
}
