.table {
  position: absolute;
  width: 100%;
  height: 100%;
  overflow: visible;
  outline: none;
  touch-action: none;
  user-select: none;
  -webkit-tap-highlight-color: transparent;
}

.aiming { cursor: crosshair }

.sketch { color: var(--cream); pointer-events: none }
.refused { color: var(--alarm) }
.line { fill: none; stroke: currentColor; stroke-width: 6; stroke-dasharray: 2 11; stroke-linecap: round }
.pin { fill: currentColor; stroke: var(--ink); stroke-width: 2 }
.outline { fill: none; stroke: currentColor; stroke-width: 3; stroke-linecap: round }
.ghost-item { opacity: 0.55 }
#needle { outline: none }

/* A press is matched to a handle by distance, so these take no part in it. */
.grab { color: var(--cream); outline: none; pointer-events: none }
.grab:focus-visible { color: var(--gold) }
.misplaced .grab.chosen, .misplaced .grab.near-choice { color: var(--alarm) }

.mark, .glow, .thread { fill: none; stroke: transparent; stroke-linecap: round; stroke-linejoin: round }
.chosen .mark { stroke: currentColor; stroke-width: 4 }
.glow { stroke-width: 30; opacity: 0.22 }
.near-choice .glow { stroke: currentColor }
.chosen:focus-visible .glow { opacity: 0.45 }
.thread { stroke: rgb(255 245 226 / 0.2); stroke-width: 1.5; stroke-dasharray: 3 6 }
.near-choice .thread { stroke: currentColor }
.knob { fill: var(--night); stroke: currentColor; stroke-width: 3; stroke-linejoin: round; opacity: 0.7 }
.near-choice .knob { opacity: 1 }
.chosen .knob { fill: currentColor }
