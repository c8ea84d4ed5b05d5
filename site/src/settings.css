.settings { display: grid; gap: 18px; align-content: start }

section { display: grid; gap: 6px; align-content: start }
header { display: flex; align-items: center; justify-content: space-between; gap: 12px }
h2 { margin: 0; font-size: 1.05rem }
select { width: auto }

.bonds { display: grid; grid-template-columns: repeat(4, 1fr); gap: 2px; margin: 0 -3px }
.bonds button {
  display: grid;
  gap: 2px;
  align-content: start;
  justify-content: stretch;
  padding: 3px;
  border-radius: 6px;
  font-size: 0.72rem;
  text-align: center;
  white-space: nowrap;
}
.bonds svg { width: 100%; height: auto; border-radius: 3px }
.bonds rect { fill: var(--brick) }
.bonds path { fill: none; stroke: var(--mortar) }
.bonds [aria-pressed=true] { background: var(--ink); color: var(--sheet) }

.broken-bond { margin-top: 4px; font-size: 0.9rem }
