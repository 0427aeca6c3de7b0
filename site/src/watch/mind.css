.doing { font: italic 1.15rem/1.3 var(--font-heading); }

.hunger, .food, .fear { display: grid; grid-template-columns: 3.7rem 1fr; align-items: center; line-height: 1.2; white-space: nowrap; }
.hunger { grid-template-columns: 5rem 1fr; }
.food { --meter: var(--fed); }
.fear { --meter: var(--fear); }
.balance { display: grid; grid-template-columns: 1fr 1fr; gap: 0.8rem; }

li { padding: 0.3rem 0; border-top: 1px dotted var(--rule); }
li p { display: flex; gap: 0.25rem; align-items: center; }
.stock { margin-left: auto; font-variant-numeric: tabular-nums; }
.unfit { display: block; line-height: 1.2; }
