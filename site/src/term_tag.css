.tag {
  padding: 0.05rem 0.55rem;
  border-radius: 1rem;
  background: var(--term-tint);
  color: color-mix(in oklab, var(--term), black 25%);
  font-size: 0.85rem;
  white-space: nowrap;
}

@media (forced-colors: active) {
  .tag { border: 1px solid }
}
