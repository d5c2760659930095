path { fill: none; stroke-linecap: round; stroke-linejoin: round }

.rope { stroke: #f0d27a; stroke-width: 0.8 }
.trousers { stroke: #1f2d4d; stroke-width: 6 }
.boots { stroke: #4a2c18; stroke-width: 5 }
.sleeves { stroke: #d2423a; stroke-width: 5 }
.jacket { fill: #e2483d }
.pack { fill: #2f8a7b }
.skin { fill: #f3c39b }
.nose { fill: #ee9a82 }
.helmet { fill: #ffd23f }
.features { stroke: var(--outline); stroke-width: 1.6 }
.sweat { stroke: #b5f0ff; stroke-width: 1.3 }

.bubble rect, .bubble path { fill: #fffaf0 }
.bubble text { fill: var(--outline); font-size: 7px; text-anchor: middle }
