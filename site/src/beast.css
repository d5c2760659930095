path { stroke-linejoin: round }

.hide, .dark-hide, .horn, .key, .eye, .hollow { stroke: var(--outline); stroke-width: 0.8 }
.hide { fill: #b8672f }
.dark-hide { fill: #7c3f1e }
.hollow { fill: #33211a }
.seam { fill: none; stroke: #5e2f16; stroke-width: 0.7 }
.rivets { fill: none; stroke: #f5cf87; stroke-width: 1.3; stroke-linecap: round; stroke-dasharray: 0 5 }

.cog { fill: #8a6a34 }
.cog-windows { fill: none; stroke: #33211a; stroke-width: 4.5; stroke-dasharray: 5.3 2.24 }
.key { fill: var(--steel); fill-rule: evenodd }

.horn { fill: #f0d9a4 }
.far-horn .horn { fill: #bba06a }
.ridges { fill: none; stroke: #8a6a34; stroke-width: 4.5; stroke-dasharray: 0.7 3.6 }
.eye { fill: #ffe28a }
.pupil { stroke: var(--outline); stroke-width: 1.4; stroke-linecap: round }

.far { --rod: #b08a48; --crank: #96532c }
.faded { opacity: 0.22 }
