.bird { cursor: pointer; }
.alarm { font: bold 24px var(--font-heading); fill: var(--fear); stroke: #fff; stroke-width: 3; paint-order: stroke; text-anchor: middle; }
.name-tag { fill: #22322fd9; pointer-events: none; }
.name-tag text { font: italic 15px var(--font-heading); fill: #fff; text-anchor: middle; }
