@import "stet/look";

@palette { color: #b23a2b; gray: warm }

/* The page is a dim room with a bright window, and some papers lying about. */
:root {
  --font-heading: "Iowan Old Style", "Palatino Linotype", Palatino, Georgia, "Liberation Serif", serif;
  --wall: #22322f;
  --paint: #efe6d2;
  --paper: #fcf8ee;
  --rule: #e2d7bf;
  --ink: #2e2a24;
  --faint-ink: #6b6253;
  --fed: #38794f;
  --hungry: #c9821c;
  --fear: #b23a2b;
  --what-if: #2f5590;
}

html { background: var(--wall); }

body {
  background: radial-gradient(90rem 50rem at 35% 20rem, #35493f, var(--wall)) no-repeat var(--wall);
  color: var(--ink);
}

h1, h2, h3 { font-family: var(--font-heading); }
h1, h2, h3, p, ul, ol, dl { margin: 0; }
h2 { font-size: 1.5rem; }
h3 { font-size: 1.1rem; }
small, .muted { color: var(--faint-ink); }
ul, ol { padding: 0; list-style: none; }

.paper {
  --background: var(--paper);
  background: var(--paper);
  border-radius: 6px;
  box-shadow: 0 8px 24px #0005;
}

.portrait { display: block; flex: none; width: var(--portrait, 3rem); }
.seed-icon { flex: none; width: 1.4rem; }
.style-icon { width: 3.6rem; }
.feeder-letter { font: bold 14px var(--font-heading); fill: var(--ink); text-anchor: middle; }

/* On a phone, upright or sideways. */
@media (max-width: 40rem), (max-width: 62rem) and (min-aspect-ratio: 3/2) {
  .feeder-tag > * { scale: 1.7; }
}

.snowfall { animation: fall 14s linear infinite; pointer-events: none; }
.beating-wing { transform-origin: 0 -18px; animation: beat 0.11s ease-in-out infinite alternate; }

@keyframes fall { to { transform: translateY(600px); } }
@keyframes beat { to { transform: scaleY(-0.7); } }

@media (prefers-reduced-motion: reduce) {
  .snowfall, .beating-wing { animation: none; }
}

.meter { display: block; height: 6px; border-radius: 3px; background: #2e2a241c; overflow: hidden; }
.meter > span { display: block; height: 100%; background: var(--meter, var(--hungry)); }
