.story { --verdict: var(--leaf); display: flex; flex: 1; flex-direction: column; gap: 0.8em; line-height: 1.35 }
.quarrel { --verdict: var(--wax) }

figure { margin: 0; padding: 0.5em 0.8em; border-left: 3px solid var(--term); background: var(--fresh-paper); box-shadow: 0 1px 3px #6b4a1f33 }
figcaption { margin: 0; color: var(--term); font-size: 0.8em; font-weight: 700 }
blockquote { margin: 0; padding: 0; border: 0; color: inherit; font-style: italic }
blockquote::before { content: "“" }
blockquote::after { content: "”" }
.silence { color: var(--faded-ink) }

.readings { display: grid; grid-template-columns: 1fr 1fr; gap: 0.5em; font-size: 0.92em }
.readings p { padding: 0.5em 0.7em; border-radius: 0.8em 0.8em 0.8em 0; background: var(--term-tint); line-height: 1.25 }
.readings .term-brume { border-radius: 0.8em 0.8em 0 }
.readings b { display: block; color: color-mix(in oklab, var(--term), black 25%); font-size: 0.85em }

footer { display: flex; gap: 0.8em; align-items: center; margin-top: auto; color: var(--faded-ink); line-height: 1.15 }

.stamp {
  flex: none;
  max-width: 14.5em;
  padding: 0.3em 0.6em;
  border: 3px double;
  border-radius: 4px;
  color: var(--verdict);
  font-size: 0.72em;
  letter-spacing: 0.06em;
  text-align: center;
  text-transform: uppercase;
  rotate: -3deg;
}
