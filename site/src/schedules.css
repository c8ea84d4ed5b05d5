.count, .openings, .bays { --background: var(--sheet); margin-top: 10px }

.totals { display: flex; flex-wrap: wrap; justify-content: space-between; gap: 8px 20px; margin: 12px 0 0 }
dt { color: var(--faint-ink); font-size: 0.8rem }
dd { margin: 0; font-size: 1.35rem; font-weight: 600; font-variant-numeric: tabular-nums }

/* A table keeps a little room on either side, which would be off the paper. */
@media print { .count, .openings, .bays { margin-inline: 0; padding-inline: 0 } }
