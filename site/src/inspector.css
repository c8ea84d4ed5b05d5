.inspector {
  display: grid;
  grid-template-columns: repeat(auto-fit, minmax(min(100%, 380px), 1fr));
  gap: 16px 28px;
  padding: 12px 18px 16px;
}
.inspector:focus-visible, .leveling:focus-visible { outline: 2px solid var(--ink) }

.part { display: grid; gap: 8px; align-content: start }
header { display: flex; flex-wrap: wrap; align-items: center; gap: 6px }
h2 { margin: 0 auto 0 0; font-size: 1.1rem }
header [aria-pressed=true] { background: var(--ink); color: var(--sheet) }

.leveling { display: flex; align-items: center; gap: 10px; border-radius: var(--radius) }
.leveling button { flex: none }
.leveling span { white-space: nowrap }

.diagnosis { margin: 4px 0; font-size: 0.9rem }
.good { color: var(--good) }

.suggestions { display: grid; grid-template-columns: repeat(3, minmax(0, 1fr)); gap: 8px }
.suggestions button {
  display: grid;
  gap: 0;
  align-content: space-between;
  justify-content: start;
  height: auto;
  padding: 7px 10px;
  text-align: start;
  white-space: normal;
}
.suggestions small { color: var(--faint-ink); font-weight: 400 }
.suggestions .leaves { font-weight: 400 }
.suggestions :is(.leaves, .warning) { font-size: 0.8rem }
.suggestions .best { border-color: var(--good); background: color-mix(in oklab, var(--good) 12%, var(--sheet)) }

@media (max-width: 480px) {
  .suggestions { grid-template-columns: minmax(0, 1fr) }
  .suggestions button { display: flex; flex-wrap: wrap; align-items: baseline; justify-content: space-between; gap: 0 12px }
}
