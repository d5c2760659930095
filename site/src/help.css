.help { width: 52rem; max-width: calc(100vw - 2rem) }
.columns { --gap: 2rem; --column-width: 15rem }

h2 { outline: none }
ol { display: grid; gap: 0.7rem; margin: 0; padding-inline-start: 1.3rem }
strong { color: var(--brass) }
