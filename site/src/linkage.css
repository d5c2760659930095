path {
  stroke-linecap: round;
  stroke-linejoin: round;
}

.web { fill: var(--rod); opacity: 0.2 }
.rod-edge { stroke: var(--outline); stroke-width: 2.5 }
.rod { stroke: var(--rod); stroke-width: 1.6 }
.rod.crank { stroke: var(--crank) }

/* Red is close to the crank's copper, so a rod that jams is also thick and striped. */
.rod.strained { stroke: var(--alarm); stroke-width: 2.4 }
.rod-edge.thick { stroke-width: 3.4 }
.stripes { stroke: white; stroke-width: 2.4; stroke-linecap: butt; stroke-dasharray: 0.9 1.5 }

.joint, .anchor { fill: var(--steel); stroke: var(--outline); stroke-width: 0.5 }

/* A hoof swivels on its pin, so its sole stays level however the body tilts. */
.hoof {
  fill: var(--limb, var(--trace));
  stroke: var(--outline);
  stroke-width: 0.55;
  rotate: calc(-1 * var(--tilt, 0deg));
}

.loop { fill: none; stroke: var(--trace); stroke-width: 0.6 }
.loop-arrow { fill: var(--trace) }
