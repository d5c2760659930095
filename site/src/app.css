.game {
  display: grid;
  grid-template: auto minmax(0, 1fr) / minmax(0, 1fr);
  gap: 0.7rem;
  height: 100dvh;
  min-height: 40rem;
  max-width: 110rem;
  margin: auto;
  padding: 0.6rem 0.9rem 0.9rem;
}

header { display: flex; align-items: center; gap: 0.25rem 1rem }
h1 { margin: 0; color: var(--brass); font-size: 1.55rem; white-space: nowrap }
.extras { display: flex; margin-inline-start: auto }

.desk {
  display: grid;
  grid-template: minmax(0, 1fr) / minmax(0, 3fr) 14rem minmax(0, 2.15fr);
  gap: 0.7rem;
  height: 100%;
  margin: 0;
  padding: 0;
}

.panels, aside { display: flex; flex-direction: column; gap: 0.7rem }
.panels { overflow-y: auto }
aside { flex: 1 }

/* The Scout's map covers nothing, so the board and the cliff can be watched beside it. */
.desk:has(:global(#scout)) { grid-template-columns: minmax(0, 3fr) 21rem minmax(0, 2.15fr) }

/* The row of cliffs gets a line of its own. */
@media (width < 1180px) {
  header { flex-wrap: wrap }
  header :global([role="tablist"]) { flex-basis: 100%; order: 1 }
}

/* The panels go beneath the board and the cliff. */
@media (width < 1060px) {
  .game { height: auto }
  .desk { grid-template: 40rem auto / minmax(0, 4fr) minmax(0, 3fr) }
  .panels { display: contents }
  aside { flex-flow: row wrap; grid-area: 2 / 1 / 3 / 3 }
  aside :global(.panel) { flex: 1 1 14rem }
}

/* The map takes the cliff's place beside the board, and the cliff goes beside the panels. */
@media (700px <= width < 1060px) {
  .desk:has(:global(#scout)) { grid-template: repeat(2, minmax(40rem, auto)) / minmax(0, 4fr) minmax(20rem, 3fr) }
  .desk:has(:global(#scout)) aside { grid-area: 2 / 1 }
}

/* On a phone, it's all one column. */
@media (width < 700px) {
  .game { padding-inline: 0.5rem }
  .desk { grid-template: auto min(42rem, 96svh) auto / minmax(0, 1fr) }
  .desk:has(:global(#scout)) { grid-template: auto auto min(42rem, 96svh) auto / minmax(0, 1fr) }
  aside { grid-area: -2 / 1 }
}
