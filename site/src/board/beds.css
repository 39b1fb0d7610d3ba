.soil { fill: #eddfb8; transition: fill .2s }
.soil-spared { fill: #d3e3a6 }
.soil-trampled { fill: #c9a877 }
.paper { fill: #fdfcf7; stroke: #3d4450; stroke-width: 3; stroke-dasharray: 11 8 }

.bed text { fill: #7d6840; font: 700 14px var(--font-sans) }
.bed-spared text { fill: #55703a }
.bed-trampled text { fill: #f0dcb8; stroke: #654126; stroke-width: 3; paint-order: stroke }
.pencil text { fill: #3d4450; stroke: #fdfcf7; stroke-width: 4; paint-order: stroke }

/* The plots' edges show through the mud, so that they can still be counted. */
.edge { fill: none; stroke: #d2bb88; stroke-width: 2; opacity: .16 }
.pencil .edge { stroke: #fdfcf7; stroke-width: 3; opacity: 1 }

.gate rect { stroke: #33241f; stroke-width: 2 }
.gate text { fill: #33241f; font: 700 18px var(--font-sans); text-anchor: middle }

.pop { animation: pop .25s cubic-bezier(.3, 1.6, .6, 1) }
@keyframes pop { from { transform: scale(.4); opacity: 0 } }
