.hint { fill: none; stroke: var(--cream); stroke-linejoin: round; pointer-events: none }
.goal { stroke-width: 15; opacity: 0.7; animation: pulse 0.8s ease-in-out infinite alternate }
.trail { stroke-width: 4; stroke-dasharray: 0 13; stroke-linecap: round; animation: march 0.5s linear infinite }
circle { fill: var(--panel); stroke-width: 3; stroke-dasharray: 5 3.64 }

@keyframes pulse {
  to { opacity: 0.25 }
}

@keyframes march {
  to { stroke-dashoffset: -13 }
}
