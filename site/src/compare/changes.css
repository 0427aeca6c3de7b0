.against-real { display: grid; gap: 0.3rem; padding: 0.2rem 0 0.2rem 0.6rem; border-left: 4px solid var(--what-if); }
.changes { display: flex; flex-wrap: wrap; gap: 0.2rem 0.4rem; }

.gain, .loss { display: inline-flex; gap: 0.2rem; align-items: center; padding: 0.1rem 0.4rem 0.1rem 0.25rem; border-radius: 4px; line-height: 1.25; }
.gain { background: #dfeed6; color: #22573a; }
.loss { background: #f9ded6; color: #8c2a1e; }
:is(.gain, .loss) :global(svg) { flex: none; width: 1em; height: 1em; stroke-width: 3; }
.difference { font-size: 0.85rem; }
