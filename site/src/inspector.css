h3, p { margin: 0 }
h3 { flex: 1; font: 700 1rem/1.1 var(--font-heading) }
p { color: var(--mist); font-size: 0.85rem; line-height: 1.3 }
small { color: var(--mist); font-size: 0.72rem; font-weight: 700 }
output { min-width: 1.3rem; font-weight: 700; font-variant-numeric: tabular-nums; text-align: center }

.heading, .opening, .opening div { display: flex; gap: 0.2rem; align-items: center }
.opening { justify-content: space-between }

button { min-width: 2.1rem; height: 2.6rem; padding-inline: 0.6rem; border: 1px solid var(--panel-edge); background: rgb(255 255 255 / 0.06); color: var(--cream) }
button:hover:enabled { border-color: var(--gold) }
button[aria-pressed="true"] { border-color: var(--gold); background: rgb(255 195 92 / 0.2) }

@media (orientation: landscape) and (min-width: 1100px) {
  .heading, .opening { flex-wrap: wrap; gap: 0.5rem 0.3rem }
  h3 { flex-basis: 100%; font-size: 1.3rem }
  .opening div { width: 100%; gap: 0.3rem }
  small { flex: 1; font-size: 0.9rem }
  output, .opening button { width: 2.6rem }
}
