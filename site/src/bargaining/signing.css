h2 { outline: none }
footer { display: flex; flex-wrap: wrap; gap: 0.5rem; align-items: center; justify-content: end; margin-top: 1rem }
.link { margin-right: auto }
