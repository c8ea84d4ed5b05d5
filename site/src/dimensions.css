path { fill: none; stroke: var(--faint-ink); stroke-width: 0.8 }

.widths text, .bay text { text-anchor: middle }
.levels text, .caption { text-anchor: end }
.caption { fill: var(--faint-ink) }

.bay rect { fill: var(--desk) }
.tight rect { fill: light-dark(#cfe3f3, #24445e) }
.open rect { fill: light-dark(#f8dcc0, #664020) }
