.toolbox { grid-area: scales; display: grid; grid-template-columns: repeat(8, minmax(0, 1fr)); padding: 0.1rem }
.toolbox button { display: grid; gap: 0; place-items: center; height: auto; min-width: 0; min-height: 2.75rem; padding: 0; border: 1px solid transparent; background: none; box-shadow: none; color: var(--cream) }
.toolbox button:hover { background: rgb(255 255 255 / 0.1) }
.toolbox button[aria-pressed="true"] { border-color: var(--gold); background: rgb(255 195 92 / 0.2) }
.toolbox svg { width: 2.1rem; max-width: 100%; height: 2.1rem }
.toolbox span { display: none; font-size: 0.72rem }

.tape, .teeth, .ring, .seam, .thread { fill: none }
.tape { stroke: #f5b53f; stroke-width: 20 }
.teeth { stroke: var(--ink); stroke-width: 9; stroke-dasharray: 5 5 }
.ring { stroke: #f5b53f; stroke-width: 7 }
.seam { stroke: #8b9a55; stroke-width: 20; stroke-linecap: round }
.thread { stroke: #eef0c8; stroke-width: 4; stroke-dasharray: 10 9 }

p { margin: 0; font-size: 0.85rem; line-height: 1.3 }
.actions { display: flex; gap: 0.4rem }
.actions button { flex: 1; min-height: 2.5rem }
.actions button:not(.primary) { border-color: var(--panel-edge); background: rgb(255 255 255 / 0.06) }

@media (orientation: landscape) and (min-width: 1100px) {
  .toolbox { grid-template-columns: repeat(3, minmax(0, 1fr)); align-self: end; padding: 0.4rem }
  .toolbox button { padding-block: 0.2rem }
  .toolbox svg { width: 2.6rem; height: 2.6rem }
  .toolbox span { display: block }
  p { font-size: 0.95rem; line-height: 1.45 }
}
