.hoofprints { stroke: #3e2612; stroke-width: 1.5 }
.hoofprints > g { animation: tread .3s backwards }
@keyframes tread { from { opacity: 0 } }
