.controls { grid-area: controls; z-index: 1; display: flex; flex-wrap: wrap; gap: 0.4rem }
.own-bag { display: flex; gap: 0.4rem; width: 100% }
.controls button { flex: 1; min-height: 2.75rem; padding-inline: 0.4rem }
.controls .packed { flex: 0 0 2.75rem }

@media (orientation: landscape) and (min-width: 1100px) {
  .controls .packed { display: none }
}

.menu { display: flex; gap: 0.4rem }

button { border: 1px solid var(--panel-edge); background: var(--panel); color: var(--cream) }
button:hover:enabled { border-color: var(--gold) }
button:disabled { color: rgb(185 196 226 / 0.45); opacity: 1 }
