section { display: grid; grid-template-columns: 5.8rem 1fr; gap: 0.7rem 1rem; padding-bottom: 0.7rem; scroll-margin: 0.75rem }

.answer { display: grid; gap: 0.35rem; align-content: start }
h2 b { color: var(--wax) }
h2 .yes { color: var(--leaf) }
.speech { line-height: 1.3; animation: speak 0.6s }
.amendments { display: flex; flex-wrap: wrap; gap: 0.25rem }

footer {
  display: flex;
  grid-column: span 2;
  flex-wrap: wrap;
  gap: 0.4rem;
  align-items: center;
  padding-top: 0.6rem;
  border-top: 1px solid var(--paper-edge);
}

footer small { flex: 1 1 9rem; color: var(--faded-ink); line-height: 1.15 }
.crowded small { flex-basis: 100% }
.crowded button { flex: 1 1 auto }

@keyframes speak { from { opacity: 0; translate: -6px 0 } }

@media (max-width: 640px) {
  section { grid-template-columns: 4.2rem 1fr }
  footer small { flex-basis: 100% }
  footer button { flex: 1 }
}
