.sheet { stroke: #ffffff38; stroke-width: 0.3 }
.grid { fill: none; stroke: #ffffff24; stroke-width: 0.25 }
.fine-grid { stroke: #ffffff10; stroke-width: 0.2 }

.plate { fill: #ffffff14; stroke: #cfe4fa; stroke-width: 0.35 }
.crank-limit { fill: none; stroke: #cfe4fa70; stroke-width: 0.25; stroke-dasharray: 1 1.2 }

.lane { fill: #ffe9b316 }
.sample { fill: #ffe9b380 }
.sample.icy { fill: #a5ecff }

text { fill: #b9d3ee; font-size: 2.7px; letter-spacing: 0.12em; text-anchor: middle }
.lane-name { fill: #ffe9b3 }
