.summary {
  display: grid;
  grid-template-columns: repeat(auto-fit, minmax(132px, 1fr));
  gap: 10px 12px;
  margin: 0;
  padding: 12px 18px;
  border-top: 1px solid var(--border);
}

dt { display: flex; align-items: center; gap: 6px; color: var(--faint-ink); font-size: 0.8rem }
dd { margin: 0; font-size: 1.15rem; font-weight: 600; font-variant-numeric: tabular-nums }

.swatch { flex: none; width: 16px; height: 8px; border-radius: 1px; print-color-adjust: exact }
.whole { background: var(--brick) }
.bond-cut { background: var(--bond-cut) }
.broken-bond { background: var(--broken-bond) }
.awkward { background: var(--awkward); outline: 1px solid #b98f00 }
.flag { width: 4px; height: 14px; background: var(--flag) }

@media print { .summary { display: flex; justify-content: space-between; padding-inline: 0 } }

/* With the figure for broken bond, equal columns would leave the last on a line by itself. */
@media print, (min-width: 961px) {
  .summary:has(.broken-bond) { display: flex; flex-wrap: wrap; justify-content: space-between }
}
@media print { .summary:has(.broken-bond) dt { font-size: 0.68rem } }
