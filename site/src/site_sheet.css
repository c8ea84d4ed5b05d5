.site-sheet { display: grid; grid-template-columns: minmax(0, 1fr); gap: 28px; margin-top: 20px; padding: clamp(16px, 3vw, 32px) }

header { display: flex; flex-wrap: wrap; align-items: center; justify-content: space-between; gap: 12px }
h2 { margin: 0; font-size: 1.45rem }
.particulars { margin: 0; color: var(--faint-ink) }

h3 { margin: 0 0 6px; padding-bottom: 4px; border-bottom: 1.5px solid var(--ink); font-size: 1.1rem; break-after: avoid }

.misfits { margin: 0; padding-inline-start: 1.2em; font-weight: 600 }

.strips { overflow-x: auto }

.pair { display: grid; grid-template-columns: repeat(auto-fit, minmax(min(100%, 330px), 1fr)); gap: 28px; align-items: start }
.tables { display: grid; grid-template-columns: minmax(0, 1fr); gap: 28px }

@media print {
  /* Half a sheet is too narrow for the gauge, or for a table in inches. */
  .pair, .tables { display: block }
  .pair section { break-inside: avoid }
  .site-sheet { display: block; margin: 0; padding: 0 }
  section { margin-top: 16px }
  h2, button { display: none }
  .strips { overflow: visible }
}
