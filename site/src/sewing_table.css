.table {
  position: absolute;
  width: 100%;
  height: 100%;
  overflow: visible;
  touch-action: none;
  user-select: none;
  -webkit-tap-highlight-color: transparent;
}

.aiming { cursor: crosshair }

.sketch { color: var(--cream); pointer-events: none }
.refused { color: var(--alarm) }
.line { fill: none; stroke: currentColor; stroke-width: 6; stroke-dasharray: 2 11; stroke-linecap: round }
.pin { fill: currentColor; stroke: var(--ink); stroke-width: 2 }
.outline { fill: none; stroke: currentColor; stroke-width: 3; stroke-linecap: round }
.ghost-item { opacity: 0.55 }
#needle { outline: none }
