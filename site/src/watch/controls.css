.time { font: 1.3rem var(--font-heading); font-variant-numeric: tabular-nums; }
input { flex: 1 1 13rem; width: auto; min-width: 0; }
.onward { min-width: 10.5rem; margin-left: auto; }
.skip { margin-left: auto; }

@media (max-width: 40rem) {
  .back { flex: 1 0 100%; }
}
