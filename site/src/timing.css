.segmented { display: flex; width: 100% }
.segmented button { flex: 1; padding-inline: 0 }

.limb { display: grid; grid-template-columns: 1fr auto auto; align-items: center; column-gap: 0.3rem; margin-top: 0.4rem }
.limb span { white-space: nowrap }
.limb button { height: auto; min-height: 1.5rem; padding: 0 0.35rem; font-size: 0.78rem }

/* The slider lies over its chart, which stands in for its track. */
.limb svg, .limb input { grid-area: 2 / 1 / 3 / 4 }
svg { display: block; width: 100%; height: 0.65rem; border-radius: 3px; background: #ffffff14 }
path { stroke: var(--limb) }

input { appearance: none; width: 100%; height: 1.5rem; margin: 0; background: none; cursor: ew-resize }

input::-webkit-slider-thumb {
  appearance: none;
  width: 0.8rem;
  height: 1.4rem;
  border: 2px solid var(--card);
  border-radius: 5px;
  background: var(--steel);
}

input::-moz-range-thumb {
  width: 0.55rem;
  height: 1.15rem;
  border: 2px solid var(--card);
  border-radius: 5px;
  background: var(--steel);
}

#lulls { --limb: var(--alarm); margin-top: 0.7rem }
#lulls svg { height: 0.3rem }
#lulls p { margin: 0.4rem 0 0; font-size: 0.9rem }

/* This keeps the panels below from jumping as the sentence changes. */
@media (width >= 1060px) {
  #lulls p { min-height: 3lh }
}
