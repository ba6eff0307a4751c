.tuft { stroke: #376557; stroke-width: 2.5; stroke-linecap: round }
.leaf { fill: #35694f; stroke: #1d3d3a; stroke-width: 2 }
.firefly { fill: #eaff9a; animation: drift 9s ease-in-out infinite }

.tent path, .lamplight { transition: fill 0.25s, opacity 0.25s }
.roof { fill: #7a4440 }
.front { fill: #9c5a47 }
.door { fill: #2c1e2a }
.lamplight { opacity: 0 }
.awake .roof { fill: #e5813f }
.awake .front { fill: #ffab52 }
.awake .door { fill: #fff0b8 }
.awake .lamplight { opacity: 1 }

.snore { fill: var(--mist); font-weight: 700; animation: snore 4s ease-in-out infinite }
.shout { fill: var(--gold); font-size: 38px; font-weight: 900; text-anchor: middle }

@keyframes drift {
  0%, 100% { opacity: 0.1 }
  50% { opacity: 1; translate: 26px -22px }
}

@keyframes snore {
  0%, 100% { opacity: 0.15 }
  50% { opacity: 0.9 }
}
