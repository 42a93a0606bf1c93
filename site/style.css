@import "stet/look";

@palette { color: #9c2f35; gray: warm }

:root {
  --font-sans: "Iowan Old Style", "Palatino Linotype", Palatino, Georgia, "Liberation Serif", serif;
  --font-heading: var(--font-sans);
  --font-size: 17px;
  --radius: 6px;

  --night: #1f2440;
  --moonlight: #f3ead6;
  --faded-moonlight: #b9bbd4;
  --fair-cloud: #fffaf2;
  --paper: #fbf3df;
  --fresh-paper: #fffcf3;
  --paper-edge: #dcc9a0;
  --ink: #33281f;
  --faded-ink: #6d5c48;
  --brume-ink: #24427c;
  --wax: #9c2f35;
  --leaf: #35703f;
  --pale-leaf: #a9dd9b;
  --gold: #e3b04b;
  --amber: #b5621b;
}

.storybook {
  --secondary: #ecdcb4;
  --border: var(--paper-edge);

  min-height: 100dvh;
  background: radial-gradient(120% 70% at 50% 0, #39406e, transparent) no-repeat var(--night);
  color: var(--moonlight);
}

h1, h2, h3, p { margin: 0 }

:where(.paper) {
  padding: 1rem 1.25rem;
  border-radius: var(--radius);
  background: var(--paper);
  box-shadow: inset 0 0 3rem #c9a45c2e, 0 0.5rem 1.5rem #0b0d1c66;
  color: var(--ink);
}

.paper :is(div:has(> table), table, thead, tr, th, td) { background: none }
.paper .ledger :is(th, td) { padding-block: 0.3em; white-space: normal }

/* Most headings are in a light italic. A page's title grows with the text of its page. */
.headline, .sheet-title, .page-title { font-style: italic; font-weight: 400 }
.sheet-title { font-size: 1.5rem }
.page-title { font-size: 1.6em; line-height: 1.1 }

.eyebrow {
  color: var(--faded-ink);
  font-size: 0.75rem;
  font-weight: 700;
  letter-spacing: 0.12em;
  text-transform: uppercase;
}

/* The frame for a picture of the islands, in the shape of the view box in art/sky.stet. */
.window { aspect-ratio: 800 / 440; overflow: hidden; border-radius: var(--radius) }

/* In a short window, a long tooltip scrolls instead of covering what it's about. */
[role=tooltip] { max-height: 30dvh; overflow-y: auto }

.toast { color: var(--ink) }

/* In a short window, a notice keeps to the bottom edge, and the focus stops short of it. A window is
   short below 24em, here and for the footer in bargaining/parchment.css. A media query can't read a
   variable, so change the two together. */
@media (max-height: 24em) {
  .toasts { --toasts-inset: auto 0 0 auto }
  .toast { padding-block: 0.2rem; font-size: 0.85rem; line-height: 1.15 }
  :root:has(.toast) { scroll-padding-bottom: 4rem }
}

.still * { animation-play-state: paused !important }

@media (prefers-reduced-motion: reduce) {
  * { animation: none !important; transition: none !important }
}

/* Each term has the same color wherever it's shown. */
.term-larkmoor { --term: #a8580f; --term-tint: #f8dcab }
.term-even { --term: #35703f; --term-tint: #d5e6c3 }
.term-brume { --term: #35599a; --term-tint: #cfddf2 }
.term-vague { --term: #7a4a9c; --term-tint: #e6d4f0 }
.term-missing { --term: #625d57; --term-tint: #e4ded3 }

/* A contrast theme drops backgrounds and shadows, unless they're in its own colors. Words on such a
   background need forced-color-adjust, or the browser puts a plate behind them. */
@media (forced-colors: active) {
  :where(.paper) { border: 1px solid }
  .primary:enabled { forced-color-adjust: none; border-color: ButtonText; outline-color: Highlight; background: ButtonText; color: ButtonFace }
}
