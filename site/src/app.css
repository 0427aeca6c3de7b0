main {
  display: grid;
  grid-template: "title title" "window notes" "roster roster" "book book" / minmax(0, 1fr) 22.5rem;
  gap: 0.9rem 1.25rem;
  max-width: 82rem;
  margin: auto;
  padding: 0.9rem 1.5rem 3rem;
  background: none;
  color: var(--ink);
}

header { grid-area: title; display: flex; flex-wrap: wrap; gap: 0 1rem; align-items: baseline; color: var(--paint); }
h1 { font-size: 1.9rem; font-weight: normal; }
header p { font: italic 1.1rem var(--font-heading); color: #c9cdb9; }

.window { grid-area: window; }
.glass { padding: 12px 12px 8px; border-radius: 6px 6px 0 0; background: var(--paint); box-shadow: 0 0 70px #ffe9c822; }
.glass :global(svg) { display: block; width: 100%; outline: 2px solid #cbbd9f; user-select: none; }

.roster { grid-area: roster; }

/* The notes are as tall as the window, whatever is in them, so the page doesn't jump about. */
aside { grid-area: notes; contain: size; overflow-y: auto; display: flex; flex-direction: column; gap: 0.8rem; padding: 1rem 1.15rem; }

@media (max-width: 62rem) {
  main { grid-template: "title" "window" "roster" "notes" "book" / minmax(0, 1fr); padding-inline: 0.6rem; }
  h1 { font-size: 1.6rem; }
  .glass { padding: 6px; }
  aside { contain: none; }
}
