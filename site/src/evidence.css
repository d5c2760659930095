#missed-ledge { fill: var(--alarm); stroke: #ff5a4d55; stroke-width: 1.2; paint-order: stroke }
#loops { filter: drop-shadow(0 0 0.5px black) }
#trail { fill: none; stroke: var(--limb); stroke-width: 0.7; stroke-linecap: round; stroke-dasharray: 0 1.6 }
#new-loop { fill: none; stroke: white; stroke-width: 0.6; stroke-dasharray: 1.6 1.1 }

#gap { stroke: white; stroke-width: 0.6 }
circle { fill: white }

text {
  fill: white;
  stroke: var(--outline);
  stroke-width: 1.6;
  stroke-linejoin: round;
  paint-order: stroke;
  font-size: 5.5px;
  font-weight: 700;
}
