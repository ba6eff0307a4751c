.walker { transition: translate 0.25s ease-out }
.gulped { scale: 0; animation: gulp 0.3s ease-out }
.dropped { rotate: -20deg; animation: drop 0.7s linear }

.clang {
  fill: var(--alarm);
  stroke: var(--ink);
  stroke-width: 6;
  stroke-linejoin: round;
  paint-order: stroke;
  font-size: 30px;
  font-weight: 900;
  text-anchor: middle;
  rotate: -8deg;
  animation: clang 0.4s ease-out;
}

@keyframes gulp {
  from { translate: var(--from); scale: 1 }
  60% { scale: 0.8 }
}

@keyframes drop {
  from { translate: var(--from); rotate: 200deg }
  45% { translate: 0 0; animation-timing-function: ease-out }
  72% { translate: 0 -26px; animation-timing-function: ease-in }
}

@keyframes clang {
  from, 50% { scale: 0 }
}
