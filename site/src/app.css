main {
  display: grid;
  grid-template: "title title" "window notes" "roster roster" "book book" / minmax(0, 1fr) 22.5rem;
  gap: 0.9rem 1.25rem;
  /* On a short screen, the window narrows until its sill is in view. */
  max-width: clamp(64rem, (100vh - 11rem) * 1.6 + 28rem, 88rem);
  margin: auto;
  padding: 0.9rem 1.5rem 3rem;
  background: none;
  color: var(--ink);
}

header { grid-area: title; display: flex; flex-wrap: wrap; gap: 0 1rem; align-items: baseline; color: var(--paint); }
h1 { margin-right: auto; font-size: 1.9rem; font-weight: normal; }
.forecast { font: 1.1rem var(--font-heading); color: #d5d7c4; }
.unread-book { flex-basis: 100%; margin-top: 0.6rem; }
.start { margin-right: auto; }

.window { grid-area: window; padding: 12px 12px 0; border-radius: 6px; background: var(--paint); box-shadow: 0 0 70px #ffe9c822; }
.glass { position: relative; outline: 2px solid #cbbd9f; user-select: none; }
.glass :global(svg) { display: block; width: 100%; }

.sill {
  display: flex;
  flex-wrap: wrap;
  gap: 0.5rem;
  align-items: center;
  margin: 10px -18px 0;
  padding: 0.5rem 18px;
  border-radius: 4px;
  background: linear-gradient(#faf4e6, #ebe0c8);
  box-shadow: 0 -1px 0 #d3c6a9, 0 4px 0 #c2b391, 0 10px 16px #0005;
}

/* A what-if is seen through a blueprint of the window. */
.what-if { background: repeating-linear-gradient(-45deg, var(--what-if) 0 10px, #4770ad 0 20px); }
/* Starting one from the comparison brings its forecast into view too. */
.window.what-if { scroll-margin-top: 6rem; }
.what-if .glass { outline: 2px dashed #fff; }
.what-if .sill { background: linear-gradient(#eef3fb, #d3dff2); box-shadow: 0 -1px 0 #a9bcdb, 0 4px 0 #8ba3ca, 0 10px 16px #0005; }
.what-if-tag { position: absolute; top: 0; right: 0; padding: 0.1rem 0.6rem 0.2rem; border-bottom-left-radius: 6px; background: var(--what-if); color: #fff; font: italic 1rem var(--font-heading); }

.total { order: 2; flex: 1 0 100%; text-align: right; }

main.comparing { grid-template-areas: "title title" "window notes" "comparison comparison" "roster roster" "book book"; }
.comparison { grid-area: comparison; }
.roster { grid-area: roster; }
.book { grid-area: book; }

/* The notes are as tall as the window, whatever is in them, so the page doesn't jump about. */
aside { grid-area: notes; contain: size; overflow-y: auto; display: flex; flex-direction: column; gap: 0.8rem; padding: 1rem 1.15rem; }
.welcome { display: grid; gap: 0.4rem; padding-bottom: 0.8rem; border-bottom: 1px solid var(--rule); line-height: 1.35; }

@media (max-width: 62rem) {
  main { grid-template: "title" "window" "roster" "notes" "book" / minmax(0, 1fr); padding-inline: 0.6rem; }
  h1 { font-size: 1.6rem; }
  .window { padding: 6px 6px 0; }
  .sill { margin-inline: -9px; padding-inline: 9px; }
  aside { contain: none; }
  main.notes-first { grid-template-areas: "title" "window" "notes" "roster" "book"; }
  main.comparing { grid-template-areas: "title" "window" "comparison" "roster" "notes" "book"; }
  main.comparing.notes-first { grid-template-areas: "title" "window" "notes" "comparison" "roster" "book"; }
}

@media (max-width: 40rem) {
  .start { flex: 1 0 calc(100% - 12rem); }
  .sill > :global(:is(.start, .undo, .toggle)) { padding-inline: 0.4rem; }
  .total { text-align: center; }
}

/* On a sideways phone, the sill stands beside the garden, where there's also room to swipe. */
@media (35rem <= width <= 62rem) and (min-aspect-ratio: 3/2) {
  main { row-gap: 0.4rem; padding-top: 0.4rem; }
  h1 { font-size: 1.05rem; }
  .forecast { font-size: 0.95rem; }

  /* It goes first, so that it can be scrolled away without the forecast. */
  .unread-book { order: -1; margin: 0 0 0.3rem; padding-block: 0.25rem; }

  .window {
    /* This leaves room for the forecast above, and for the first line of the paper below. */
    --garden-height: calc(100svh - 6rem);
    display: grid;
    grid-template-columns: minmax(0, calc(var(--garden-height) * 1.6)) minmax(max(12rem, 25vw), 1fr);
    gap: 6px;
    padding: 6px 0 6px 6px;
    /* Coming back from the book brings the forecast into view too. */
    scroll-margin-top: 3rem;
  }

  .glass { align-self: center; }
  .window .sill { align-content: center; margin: -6px 0; padding: 0.4rem; box-shadow: -1px 0 0 #d3c6a9; }
  .sill > :global(button) { padding-inline: 0; }
  .sill > :global(:not(.icon, .time)) { flex: 1 0 100%; }
  .sill > :global(button:is(.undo, .toggle)) { flex-basis: 40%; }
  .total { font-size: 0.85rem; text-align: center; }
  .sill :global(.segmented > button) { flex: 1; }
  aside { padding-top: 0.4rem; }
}
