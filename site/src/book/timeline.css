.legend { display: flex; flex-wrap: wrap; gap: 0.2rem 1.2rem; font-size: 0.85rem; }
.legend li { display: flex; gap: 0.4rem; align-items: center; }
.swatch { width: 1.1rem; height: 0.75rem; border-radius: 2px; background: var(--rule); }

.timeline { display: grid; grid-template-columns: auto 1fr; gap: 2px 0.6rem; align-items: center; }
.track { position: relative; height: 1rem; background: repeating-linear-gradient(90deg, #f3ecda 0 25%, #ede4cd 0 50%); }
.bar { position: absolute; inset-block: 0; overflow: hidden; border-radius: 2px; font-size: 0.65rem; line-height: 1rem; text-align: center; }
.hours { grid-column: 2; display: flex; justify-content: space-between; }

.at-0 { background: #8fb4dc; }
.at-1 { background: #e8bf55; }
.at-2 { background: #93c29a; }
.at-3 { background: #c5a5d3; }
.cut-short { box-shadow: inset -3px 0 var(--fear); }
