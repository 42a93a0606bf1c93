.parchment { padding-bottom: 0 }

header { display: flex; flex-wrap: wrap; gap: 0 1rem; align-items: baseline; justify-content: space-between; padding-bottom: 0.5rem }
header p { color: var(--faded-ink); font-size: 0.85rem }
header .seal { margin-left: 0.6rem; vertical-align: -2px }
.diamond { color: var(--amber) }
.lifetime, .firmness { flex-basis: 100%; font-style: italic; line-height: 1.25 }
.in-force { text-decoration: underline; text-underline-offset: 0.15em }
header .in-force { margin-left: 0.6rem; white-space: nowrap }

.article {
  display: grid;
  grid-template-columns: 8rem 1fr;
  gap: 0.35rem 0.5rem;
  padding: 0.8rem 0 0.6rem;
  border-top: 1px solid var(--paper-edge);
}

.heading { grid-row: span 3 }
h3 { font-size: 1.05rem }
h3 span { margin-right: 0.4rem; color: var(--wax) }
.figure { color: var(--faded-ink); font-size: 0.85rem; white-space: nowrap }

.choices { display: grid; grid-template-columns: repeat(5, 1fr); gap: 0.3rem }

.choice {
  position: relative;
  display: flex;
  align-items: center;
  justify-content: center;
  width: auto;
  min-height: 2rem;
  padding: 0.1rem 0.2rem;
  border: 1px solid var(--paper-edge);
  border-radius: var(--radius);
  background: var(--fresh-paper);
  color: var(--term);
  font-size: 0.88rem;
  line-height: 1.05;
  text-align: center;
  transition: background 0.15s;
}

.choice:hover { background: var(--term-tint) }
.choice:has(:checked) { border-color: var(--term); background: var(--term); color: white }
.choice:has(:focus-visible) { outline: 2px solid var(--ink); outline-offset: 1px }
.choice input { position: absolute; inset: 0; width: 100%; height: 100%; margin: 0; opacity: 0; cursor: pointer }
.article input { scroll-margin-block: 0.6rem }

.seal {
  display: inline-block;
  width: 15px;
  height: 15px;
  border: 4px double #dbe7fa;
  border-radius: 50%;
  background: var(--brume-ink);
  box-shadow: 0 0 0 1px var(--brume-ink);
}

.choice .seal { position: absolute; top: -9px; right: -3px; pointer-events: none }

.wording { font-size: 0.95rem; font-style: italic; line-height: 1.3 }

.mark { display: flex; flex-wrap: wrap; gap: 0 0.6rem; align-items: center; color: var(--faded-ink) }
.mark label { display: flex; gap: 0.35rem; align-items: center; width: auto; font-size: 0.88rem }
.mark label:has(:checked) { color: var(--wax); font-weight: 700 }
.mark small { margin: 0; font-size: 0.8rem; font-style: italic }

footer {
  display: grid;
  grid-template-columns: 1fr 13rem;
  gap: 0.4rem 1.5rem;
  align-items: center;
  margin: 0 -1.25rem;
  padding: 0.8rem 1.25rem 0.6rem;
  border-top: 3px double var(--paper-edge);
  border-radius: 0 0 var(--radius) var(--radius);
  background: #f4e8ca;
}

/* The footer stays in view if that leaves room for the articles, and the focus stops short of it.
   This 24em is the threshold for a short window in style.css, so change the two together. */
@media (min-height: 24em) {
  footer { position: sticky; bottom: 0 }
  .article input { scroll-margin-bottom: 12rem }
}

.proposal { display: grid; gap: 0.2rem; color: var(--faded-ink); text-align: center }
.proposal small { line-height: 1.2 }
.advice { grid-column: 1 / -1 }

@media (max-width: 640px) {
  .article, footer { grid-template-columns: 1fr }
  .heading { display: flex; grid-row: auto; flex-wrap: wrap; gap: 0 0.4rem; align-items: center }
  .heading h3 { margin-right: auto }
  .choice { min-height: 2.6rem; font-size: 0.8rem }
  .mark label { min-height: 2rem }
  .wording { min-height: 2.6em }
  .proposal { grid-template-columns: 1fr auto; column-gap: 0.6rem; align-items: center }
  .proposal small { font-size: 0.85rem }
}

@media (forced-colors: active) {
  .choice:has(:checked) { background: Highlight }
  .choice:has(:checked) span { forced-color-adjust: none; color: HighlightText }
}
