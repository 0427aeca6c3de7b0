button[aria-expanded="true"] { background: var(--what-if); color: #fff; }

[role="status"] { line-height: 1.25; }
[role="status"] p { display: inline; }
[role="status"] p b { font: bold 1.15em var(--font-heading); }

section {
  display: grid;
  grid-template-columns: minmax(0, 1fr) auto;
  gap: 0.6rem 2rem;
  align-items: start;
  padding: 0.7rem 1.15rem 1rem;
  border-left: 6px solid var(--what-if);
}

header { grid-column: 1 / -1; display: flex; flex-wrap: wrap; gap: 0 1rem; align-items: baseline; }

.then-and-now { display: inline-flex; gap: 0.4rem; align-items: center; white-space: nowrap; font-variant-numeric: tabular-nums; }
.who { --portrait: 1.7rem; display: flex; gap: 0.4rem; align-items: center; }
section :global(:is(th, td)) { min-width: 0; padding-inline: 0.4rem; }
section :global(:is(th, td:nth-child(4))) { white-space: normal; }
.birds :global(td) { height: auto; padding-block: 0.15rem; }

@media (max-width: 74rem) {
  section { grid-template-columns: minmax(0, 1fr); }
}

@media (max-width: 48rem) {
  /* A table reaches 10px to either side, for the highlight on its rows. */
  section { padding-inline: 10px; }
  section :global(:is(th, td)) { padding-inline: 0.2rem; font-size: 0.875rem; white-space: normal; }
  .then-and-now { flex-wrap: wrap; gap: 0 0.2rem; }

  /* A morning takes two rows, with its gains and losses under the rest. */
  .trials :global(tr) { display: grid; grid-template-columns: 3.8rem 1fr minmax(5.8rem, 1fr) 5.4rem; align-items: center; padding-block: 0.3rem; border-bottom: 1px solid var(--rule); }
  .trials :global(:is(th, td)) { width: auto; height: auto; padding-block: 0.1rem; border: none; background: none; box-shadow: none; }
  .trials :global(tr > :nth-child(4)) { grid-area: 2 / 1 / auto / -1; }
  .trials :global(tr > :last-child) { padding-inline: 0; }
  .birds :global(th:last-child) { width: 48%; }
}
