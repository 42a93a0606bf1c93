h2 { font-size: 1.5rem; font-style: italic; font-weight: 400; outline: none }
footer { display: flex; flex-wrap: wrap; gap: 0.5rem; align-items: center; justify-content: end; margin-top: 1rem }
.link { margin-right: auto }
