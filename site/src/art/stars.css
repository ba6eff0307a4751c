.stars { width: 3em; height: 1em }
path { color: #3c4570; fill: currentColor; stroke: currentColor; stroke-width: 2; stroke-linejoin: round }
.earned { color: var(--gold) }
