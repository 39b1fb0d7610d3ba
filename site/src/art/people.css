.person { display: block; width: 100%; height: 100%; overflow: visible }
.clothes { fill: var(--family) }
.placard { fill: #fffdf5 }
.count { fill: #2b1d15; font: 700 37px var(--font-sans); text-anchor: middle }
.sweat { fill: #a5dcf5; stroke: #27688c; stroke-width: 2 }
.seal { stroke: #fffdf5; stroke-width: 2.5 }
.query { stroke: #33241f; stroke-width: 3.5 }
.tick, .off-by-one, .query { fill: none; stroke-linecap: round; stroke-linejoin: round }
.tick { stroke: #fff; stroke-width: 4 }
.off-by-one { stroke: #ffd964; stroke-width: 3 }

.mark-reliable .seal { fill: #23753a }
.mark-reliable .placard { fill: #dff5d5 }
.mark-mistaken .seal { fill: #33241f }
.mark-mistaken .placard { fill: #33241f }
.mark-mistaken .count { fill: #ffd964 }

.slip { fill: #fdfcf7; stroke: #3d4450; stroke-width: 3; stroke-dasharray: 7 4 }
.pencil .seal { display: none }
.pencil :is(.tick, .off-by-one) { stroke: #3d4450 }
.pencil .placard { fill: #fdfcf7; stroke-width: 2.5; stroke-dasharray: 7 6; stroke-linecap: butt }
.pencil.mark-mistaken .placard { fill: #c3c7ce }
.pencil .count { fill: #2b1d15 }
