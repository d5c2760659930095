/* The tabs wrap, since a row that scrolled could hide the open one. */
.cliffs { flex: 1; flex-wrap: wrap; min-width: 0; gap: 0; border: none; box-shadow: none }

.cliffs :global([role="tab"]) {
  flex: 1 0 auto;
  flex-direction: column;
  gap: 0.2rem;
  height: auto;
  padding: 0.2rem 0.6rem 0.45rem;
}

@media (width < 700px) {
  .cliffs :global([role="tab"]) { padding-inline: 0.2rem; font-size: 0.78rem }
}

.pips { display: flex; gap: 0.25rem }
.pips span { width: 0.5rem; height: 0.5rem; border-radius: 50%; background: #ffffff26 }
.pips .won { background: var(--brass) }

#medals { flex-grow: 1 }
h2 { display: flex; align-items: baseline; justify-content: space-between }
h2 small { color: var(--muted-foreground); font: 0.82rem var(--font-sans) }

button {
  justify-content: start;
  width: 100%;
  height: auto;
  min-height: 44px;
  margin-bottom: 0.35rem;
  padding: 0.25rem 0.5rem;
  line-height: 1.25;
  text-align: start;
  white-space: normal;
}

button :global(svg) { color: var(--brass) }
button .muted { display: block; font-size: 0.82rem; font-weight: 400 }

ul { display: grid; gap: 0.4rem; margin: 0; padding: 0; list-style: none }
li { display: flex; align-items: center; gap: 0.55rem; margin: 0; color: var(--muted-foreground) }
li.won { color: inherit }

.medal {
  display: grid;
  flex: none;
  place-items: center;
  width: 2rem;
  height: 2rem;
  border: 1px dashed #ffffff50;
  border-radius: 50%;
}

.won .medal {
  border: 1px solid #ffe9b3;
  background: radial-gradient(circle at 35% 30%, #ffe39a, #cf9330);
  color: var(--outline);
}

/* The panels' column has little height to spare, so the medals make room for a button. */
@media (width >= 1060px) {
  button + ul { gap: 0.15rem }
  button + ul .medal { width: 1.3rem; height: 1.3rem }
  button + ul .medal :global(svg) { width: 0.8rem; height: 0.8rem }
}
