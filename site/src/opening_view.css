.opening { cursor: grab; outline: none }
.opening:active { cursor: grabbing }
.opening.pinned { cursor: default }

.halo { fill: none; stroke-width: 2 }
.opening:hover .halo { stroke: #fff }
.opening[aria-pressed=true] .halo { stroke: #16120f }
.opening:focus-visible .halo { stroke: #16120f; stroke-width: 3.5 }

.tag :is(rect, circle) { fill: #fffcf6; stroke: #3a3029; stroke-width: 0.75 }
.tag text { fill: #3a3029; font-size: 11px; font-weight: 700; text-anchor: middle }
.pin, .padlock { fill: none; stroke: #3a3029; stroke-width: 1.3; stroke-linecap: round; stroke-linejoin: round }

.handle { fill: #fff; stroke: #16120f; stroke-width: 2 }
.left, .right { cursor: ew-resize }
.head, .sill { cursor: ns-resize }

@media (pointer: coarse) { .handle { r: 10px } }
@media print { .handle, .halo { display: none } }
