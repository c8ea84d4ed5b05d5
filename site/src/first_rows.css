.strip { display: block; width: 100%; min-width: 720px; margin-top: 10px; break-inside: avoid }

.gap { fill: var(--desk) }
.name { fill: var(--faint-ink) }

.piece { fill: #ecc3ad; stroke: #8a4630; stroke-width: 0.8 }
.piece[data-cut=header] { fill: #dba48c }
.piece:is([data-cut=half], [data-cut=three_quarter]) { fill: #fcf1e8 }
.piece[data-cut=broken_bond] { fill: var(--broken-bond) }
.piece:is([data-cut=to_length], [data-cut=to_height]) { fill: var(--awkward) }
.size { fill: #3a3029; font-size: 10px; text-anchor: middle }
.gap + .size { stroke: var(--awkward); stroke-width: 4; paint-order: stroke }

.mark path { stroke: var(--ink) }
.mark text { text-anchor: middle; transform: translateY(-10px); stroke: var(--sheet); stroke-width: 4; paint-order: stroke }
.below text { transform: translateY(19px) }
.turned text { text-anchor: start; transform: translate(4px, -10px) rotate(-90deg) }
.turned.below text { text-anchor: end; transform: translate(4px, 10px) rotate(-90deg) }

.jamb path { stroke: var(--good); stroke-dasharray: 4 3 }
.jamb text { fill: var(--good); font-size: 11px; text-anchor: middle }

@media print { .strip { min-width: 0 } }
