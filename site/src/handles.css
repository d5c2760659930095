.handle { fill: transparent; stroke: #ffffff30; stroke-width: 0.3; cursor: pointer; outline: none }
.handle.near { fill: #ffffff22; stroke: white }
.handle.loose { stroke: #ffb347; stroke-width: 0.6; stroke-dasharray: 1.4 1.2 }
.handle:focus { stroke: white; stroke-width: 0.6 }

path, text { pointer-events: none; stroke-linecap: round }
.new-rod { stroke: var(--brass); stroke-width: 1.6; opacity: 0.65 }
.crosshair { stroke: white; stroke-width: 0.35 }
.doomed { stroke: var(--alarm); stroke-width: 1.8 }

text {
  fill: white;
  stroke: #12304f;
  stroke-width: 1.2;
  stroke-linejoin: round;
  paint-order: stroke;
  font-size: 3.4px;
  font-weight: 600;
  text-anchor: middle;
  dominant-baseline: middle;
}

.caption { font-size: 3px; font-style: italic; font-weight: 400; stroke-width: 0.7 }
