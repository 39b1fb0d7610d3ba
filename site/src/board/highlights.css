.highlight { fill: none; stroke-width: 6 }
.highlight-seen { fill: #fff3a018; stroke: #ffc21f }
.highlight-disputed { stroke: #f0362a }
.highlight-hinted { stroke: #2277e0 }
