section { min-height: 18rem; margin-top: 0.6rem; padding: 1.1rem 1.5rem 1.5rem; border-left: 14px solid #7d2f26; }
header { margin-bottom: 1rem; display: flex; flex-wrap: wrap; gap: 0.4rem 2rem; align-items: baseline; justify-content: space-between; }
h2 { font-size: 1.8rem; font-style: italic; font-weight: normal; }
.blank { padding: 3.5rem 1rem; font: italic 1.2rem var(--font-heading); color: var(--faint-ink); text-align: center; }

@media (max-width: 40rem) {
  section { padding-inline: 0.7rem; border-left-width: 6px; }
}

/* Above 48rem a table has columns and not cards, and on a sideways phone or a tablet they have to close up. */
@media (48rem < width <= 62rem) {
  section :global(:is(th, td)) { padding-inline: 0.4rem; font-size: 0.875rem; }
  section :global(td:not(:has(button))) { min-width: 0; white-space: normal; }
}
