.highlight { fill: none; stroke-width: 6 }
.highlight-seen { fill: #fff3a038; stroke: #ffc21f }
.highlight-disputed { stroke: #f0362a }
