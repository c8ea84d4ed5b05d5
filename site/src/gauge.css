/* A rod has room for its longest figure, and beside that the longest word of a note. */
.gauge { --rod: 8rem; display: grid; grid-template-columns: repeat(auto-fit, minmax(var(--rod), 1fr)); gap: 16px 8px; align-items: end; margin-top: 18px }
.in-inches { --rod: 12.5rem }

ol { display: flex; flex-direction: column-reverse; margin: 0; padding: 0; list-style: none; break-inside: avoid }
li { display: flex; font-size: 0.8rem; font-variant-numeric: tabular-nums; line-height: 1.2 }

.number {
  flex: none;
  align-content: center;
  width: 2.3em;
  min-height: 1.65em;
  border: 1px solid #8a6a3c;
  border-bottom: 0;
  background: #ecd6a8;
  color: #3a3029;
  text-align: center;
}
li:first-child .number { border-bottom: 1px solid #8a6a3c }
.cut .number { background: var(--awkward) }

/* A figure is level with the line at the top of its row. */
.height, .note { translate: 0 -0.6em }
.height { white-space: nowrap }
.height::before { content: ""; display: inline-block; width: 8px; margin-right: 4px; border-top: 1px solid var(--ink); vertical-align: middle }
.noted .height { font-weight: 700 }
.note { margin-left: 6px; color: var(--good) }
