#scout { padding: 0.4rem 0.6rem 0.6rem }

header { display: flex; align-items: center; justify-content: space-between }
#scout h2 { margin: 0 }
p { margin: 0.4rem 0 }

/* Nothing may shift under the pointer as these lines change. */
#reading, #conclusion { min-height: 2lh; font-size: 14px; line-height: 1.25 }
#reading { display: flex; align-items: center; margin: 0 0 0.2rem }

.hint { margin-bottom: 0; font-size: 0.8rem }

#marks { display: grid; grid-template-columns: repeat(var(--columns), minmax(0, 1fr)); gap: 1px; max-width: 26rem }

.mark {
  position: relative;
  display: grid;
  place-content: center;
  min-width: 0;
  min-height: 0;
  aspect-ratio: 1;
  padding: 0;
  border-radius: 3px;
  background: #ffffff0a;
  font: 600 0.8rem / 1 var(--font-sans);
  touch-action: manipulation;
}

.mark small { margin-bottom: 1px; color: inherit; font-size: 0.6rem; font-weight: 400; line-height: 1; text-align: center }
.mark span { display: flex; align-items: center; justify-content: center }
.mark :global(svg) { width: 0.65rem; height: 0.65rem }

.summit { background: var(--brass); color: var(--outline) }
.summit :global(svg) { fill: currentColor }
.ground { background: #12283d; color: #b9d3ee }
.icy :global(svg) { color: #a5ecff }
.jam { background: #4a1d18; color: #ff9d94 }
.jam :global(svg) { width: 1rem; height: 1rem }
.barred { background: repeating-linear-gradient(135deg, #ffffff38 0 1px, transparent 1px 5px) }

/* A higher ledge is lighter. The lightest still suits white numbers, and is far darker than a summit. */
.ledge {
  --up: calc(var(--height, 0) / 100);
  background: lch(calc(21 + 26 * var(--up)) 36 calc(285 - 45 * var(--up)));
  color: white;
}

/* The present mark has a ring, and the best has a frame. */
.present::before, .best::after {
  content: "";
  position: absolute;
  z-index: 1;
  inset: -1px;
  border: 2px solid white;
  box-shadow: 0 0 0 1px black, inset 0 0 0 1px black;
  pointer-events: none;
}

.present::before { border-radius: 50% }
.present:has(small)::before { inset: -2px; border-radius: 35% }
.best::after { inset: -3px; border-width: 3px; border-color: var(--trace) }

.examined, .mark:focus-visible { z-index: 2; outline: 2px dashed white; outline-offset: 0; box-shadow: 0 0 0 2px black }

.bounds, #scouted-loop { fill: none; stroke: white; pointer-events: none }
.bounds { stroke-width: 0.25 }
#scouted-loop { stroke-width: 0.6; stroke-dasharray: 1.6 1.1 }

.legend { display: flex; flex-wrap: wrap; gap: 0.4rem 0.6rem; margin: 0; padding: 0; list-style: none }
.legend li { display: flex; align-items: center; gap: 0.3rem; margin: 0; color: var(--muted-foreground); font-size: 0.8rem }
.legend .mark { width: 1.25rem; font-size: 0.7rem }
.legend .best::after { inset: 0 }
