svg { position: absolute; inset: 0; width: 100%; height: 100%; background: #060a16 }
path, polyline { fill: none; stroke-linecap: round; stroke-linejoin: round }

.fan { fill: #56628a; opacity: 0.7 }
.fan-0 { fill: #38b6ff }
.fan-2 { fill: #ff9838 }
.fan-3 { fill: #c3cbe6 }
.tier { fill: none; stroke: #0b1124; stroke-width: 2.2 }
.boards { fill: none; stroke: #ffa62b; stroke-width: 1.4; stroke-dasharray: 13 2 6 2; opacity: 0.8 }
.rope { fill: none; stroke: #fff; stroke-width: 0.4 }
.circle { fill: none; stroke: #fff; stroke-width: 0.22; stroke-dasharray: 0.5 1.8; opacity: 0.6 }
.crease { stroke: #fff; stroke-width: 0.12 }

.wicket { stroke: #fff6dc; stroke-width: 0.17 }
.broken { stroke: #ff4757; stroke-width: 0.22 }

.shadow { fill: #000; opacity: 0.28 }
.legs { stroke: color-mix(in srgb, var(--kit) 45%, #10162b); stroke-width: 0.46 }
.body { stroke: var(--kit); stroke-width: 0.95 }
.arms { stroke: var(--kit); stroke-width: 0.34 }
.bat { stroke: #f7e7bd; stroke-width: 0.45 }
.head { fill: #a8714a }
.batter .head { fill: color-mix(in srgb, var(--kit) 45%, #10162b) }
.person.umpire { --kit: #e9edf5 }

.trail { stroke: #ffe9a8; stroke-width: 2px; opacity: 0.85; vector-effect: non-scaling-stroke }
.ball { stroke: #fff; stroke-width: 8px; vector-effect: non-scaling-stroke }
