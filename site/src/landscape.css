.sun { fill: #fff8e0 }
.halo { fill: #fff8e030 }
.cloud { fill: white; opacity: 0.4 }
.far-ridge { fill: color-mix(in oklab, var(--hills) 40%, var(--horizon)) }
.near-ridge { fill: color-mix(in oklab, var(--hills) 75%, var(--horizon)) }

.rock { fill: var(--rock) }
.facet-0 { fill: #ffffff0d }
.facet-1 { fill: #00000010 }
.facet-2 { fill: #00000022 }
.rim { fill: none; stroke: var(--horizon); stroke-width: 4; opacity: 0.35 }

.underside { fill: #00000060 }
.tread { fill: #f6e7c8 }
.tread.icy, .icicles { fill: #b5f0ff }
text { fill: #ffffff90; font-size: 5px }

.turf { fill: var(--turf) }
.soil { fill: color-mix(in oklab, var(--turf) 30%, #1c1814) }
.tuft { stroke: var(--turf); stroke-width: 1.1; stroke-linecap: round }
.pole { stroke: #f6e7c8; stroke-width: 1.3 }
.flag { fill: #e2483d }
