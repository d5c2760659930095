.bench {
  container-type: inline-size;
  display: flex;
  flex-direction: column;
  overflow: hidden;
  border: 1px solid var(--border);
  border-radius: var(--radius);
  background: var(--card);
}

.sheet {
  flex: 1;
  min-height: 0;
  background: radial-gradient(circle at 45% 45%, #1d4a7a, #12304f);
}

.advice { margin: 0; padding: 0.4rem 0.9rem; background: #10283f; color: #b9d3ee }

footer { padding: 0.6rem 0.9rem 0.5rem }

#diagnosis { margin: 0 }

.crank-handle { display: flex; align-items: center; gap: 0.6rem; margin-top: 0.25rem }
.crank-handle input { flex: 1; min-width: 0 }
#crank-angle { width: 4ch; text-align: end }

/* These lines may wrap on a narrow bench, and the board mustn't shift under a drag when they do. */
@container (width < 34rem) {
  #diagnosis, .advice { box-sizing: content-box; min-height: 2lh }
}

/* --board-shape is the drawing's width over its height, from board.stet. */
@media (width < 700px) {
  .sheet { flex: none; width: 100%; max-height: 100svh; aspect-ratio: var(--board-shape) }

  /* On a phone held sideways, this leaves room beside the board where any swipe scrolls. */
  .sheet > :global(svg) { max-width: calc(100svh * var(--board-shape)); margin-inline: auto }

  /* The board goes next to the Scout's map, so that a mark and its loop can be seen together. */
  .sheet:has(:global(.bounds)) { order: 1 }
}
