section { display: grid; grid-template-columns: 10rem repeat(12, minmax(0, 1fr)); gap: 0.15rem; align-items: center; padding: 0.35rem; }

.score { padding-left: 0.7rem; color: var(--faint-ink); font-size: 0.85rem; }
.score b { display: block; font: bold 1.5rem var(--font-heading); color: var(--ink); }

button { display: grid; justify-items: center; gap: 0.1rem; padding: 0.25rem 0; border-radius: 5px; font-size: 0.85rem; line-height: 1.2; }
button:hover { background: #f5eddb; }
button[aria-pressed="true"] { background: #efe3c8; }

.meter { width: 70%; }
.fed { --meter: var(--fed); }
.fed small { color: var(--fed); font-weight: 600; }

@media (max-width: 62rem) {
  section { --portrait: 2.5rem; grid-template-columns: repeat(6, minmax(0, 1fr)); }
  .score { grid-column: 1 / -1; }
  .score b { display: inline; font-size: 1.2rem; }
}
