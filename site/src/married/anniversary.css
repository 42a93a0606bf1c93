.anniversary { display: flex; flex: 1; flex-direction: column; gap: 0.8em; line-height: 1.35 }

.choice { display: flex; flex-wrap: wrap; gap: 0.4rem 0.5rem; outline: none }
.choice button { flex: 1 1 auto; scroll-margin-bottom: 4rem } /* The focus stops short of the bar that turns the pages. */
.choice small { flex-basis: 100%; color: var(--faded-ink); text-align: center }

.decision { padding: 0.5em 0.8em; border-left: 3px solid var(--gold); background: var(--fresh-paper); box-shadow: 0 1px 3px #6b4a1f33 }
