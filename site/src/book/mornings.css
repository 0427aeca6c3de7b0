.ribbons { display: grid; grid-template-columns: repeat(auto-fit, minmax(14rem, 1fr)); gap: 0.6rem; }

.ribbon { display: flex; gap: 0.6rem; align-items: center; padding: 0.45rem 0.7rem; border: 1px dashed #c4b699; border-radius: 6px; color: var(--faint-ink); line-height: 1.2; }
.ribbon b { display: block; font: bold 1.1rem var(--font-heading); }
.ribbon :global(svg) { flex: none; width: 2rem; height: 2rem; stroke-width: 1.4; }

.won { border: 1px solid #d9b04c; background: #fbeec4; color: var(--ink); }
.won :global(svg) { color: var(--fear); fill: #f2c94c; }
