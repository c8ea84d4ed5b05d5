@import "stet/look";

@palette { color: #b04a2c; gray: warm }

:root {
  --radius: 8px;
  --font-heading: "Iowan Old Style", "Palatino Linotype", Palatino, Georgia, serif;
  --desk: light-dark(#f3ede3, #1b1815);
  --sheet: light-dark(#fffcf6, #26221e);
  --ink: light-dark(#3a3029, #e4dacd);
  --faint-ink: light-dark(#75695d, #a89c8e);
  --mortar: #e3d9c6;
  --brick: #b2563a;
  --bond-cut: #d98d68;
  --broken-bond: #b79be0;
  --awkward: #ffd02e;
  --flag: #1450e0;
  --good: light-dark(#1b7a4b, #5fd39a);
}

html, body { background: var(--desk) }

.app { max-width: 1560px; margin: 0 auto; padding: 0 20px 48px }

.top { display: flex; flex-wrap: wrap; align-items: center; gap: 8px 16px; padding: 14px 0 }
.top hgroup { display: flex; flex-wrap: wrap; align-items: baseline; gap: 0 14px }
.top h1 { margin: 0; font-size: 1.45rem }
.top hgroup p { margin: 0; color: var(--faint-ink); font-size: 0.9rem }
.top .row { --gap: 4px }

/* At the right, a notice would cover the suggestions. */
.toasts { --toasts-inset: auto auto 1rem 1rem }

/* A notice that names many openings has to be scrolled, and its × stays in view. */
.toast { max-height: 25dvh; overflow-y: auto; align-items: safe center }
.toast button { position: sticky; inset-block: 8px }

.help { width: min(36rem, 100% - 2rem); max-width: none }
.help .shortcuts { display: grid; grid-template-columns: repeat(auto-fit, minmax(14rem, 1fr)); column-gap: 24px }
.help h2 { outline: none }

.bench { display: grid; grid-template: "settings board" auto "settings inspector" 1fr "sheet sheet" / 272px minmax(0, 1fr); gap: 12px 20px; align-items: start }
.settings { grid-area: settings }

.fields { display: grid; grid-auto-flow: column; grid-auto-columns: minmax(0, 1fr); gap: 8px }
.fields label { gap: 2px; color: var(--faint-ink); font-size: 0.8rem; font-weight: 400 }
.fields input { width: 100%; min-width: 0; padding-inline: 8px; color: var(--foreground) }

.hint { margin: 0; font-size: 0.82rem }
.hint:not(.warning) { color: var(--faint-ink) }

.board { grid-area: board }
.inspector { grid-area: inspector }
.site-sheet { grid-area: sheet }
.board, .inspector, .site-sheet { background: var(--sheet); border: 1px solid var(--border); border-radius: 12px }

/* Drawings */

svg text { fill: var(--ink); font-size: 12px; font-variant-numeric: tabular-nums }

.elevation { display: block; width: 100%; touch-action: none; user-select: none }
.board .zoomable-buttons { flex-direction: column; inset: 10px 6px auto auto }
.ground { stroke: var(--ink); stroke-width: 1.5 }

.suggested { fill: var(--good) }
.preview { fill: #2fbf7a55; stroke: #fff; stroke-width: 2; stroke-dasharray: 6 4; pointer-events: none }

.mortar { fill: var(--mortar) }
.brick { --clay: var(--brick); fill: color-mix(in oklab, var(--clay), var(--burn, var(--clay)) 12%) }
.brick[data-cut=header] { --clay: #8e4434 }
.brick:is([data-cut=half], [data-cut=three_quarter]) { --clay: var(--bond-cut) }
.brick[data-cut=broken_bond] { fill: var(--broken-bond) }
.brick:is([data-cut=to_length], [data-cut=to_height]) { fill: var(--awkward) }
.shade-1 { --burn: #3a1c18 }
.shade-2 { --burn: #ffc48a }
.shade-3 { --burn: #6d3550 }
.shade-4 { --burn: #f08030 }
.flags { fill: #1450e040; stroke: var(--flag); stroke-width: 1.5px; vector-effect: non-scaling-stroke; pointer-events: none }

.surround { fill: #f7f3ea; stroke: #5c4a3d; stroke-width: 0.6 }
.glass { fill: #9dbccb; stroke: #6f8f9f; stroke-width: 0.6 }
.leaf { fill: #31574e }
.panel { fill: #2a4b44; stroke: #4a7369; stroke-width: 1 }
.knob { fill: #dcb65c }

@media (max-width: 960px) {
  .app { padding-inline: 10px }
  .bench { grid-template: "board" "inspector" "settings" "sheet" / minmax(0, 1fr) }
  .top .row { margin-inline: 0 }
}

@media (max-width: 640px) {
  .board .zoomable-buttons { position: static; flex-direction: row; justify-content: end; margin: 0 8px 8px }
}

@media print {
  @page { margin: 12mm }
  :root { --sheet: #fff; --font-size: 12px }
  html, body { background: #fff }
  .app { padding: 0; print-color-adjust: exact }
  .top { padding: 0 }
  .bench { display: block }
  .zoomable-picture { scale: none !important; translate: none !important }
  .board, .site-sheet { border: 0 }
  .toasts, .top .row, .top hgroup p, .toolbar, .inspector, .settings, .suggested, .preview, .board button { display: none !important }
}
