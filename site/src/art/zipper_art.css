path { fill: none; stroke-linejoin: round }

.fold { stroke: rgb(0 0 0 / 0.16); stroke-width: 22 }
.tape { stroke: currentColor; stroke-width: 11 }
.teeth { stroke: var(--ink); stroke-width: 5; stroke-dasharray: 2.5 2.5; opacity: 0.75 }
.cord { stroke: currentColor; stroke-width: 2; stroke-dasharray: 1 4; stroke-linecap: round }
.slider path { fill: #f1ede4; stroke: var(--ink); stroke-width: 2; stroke-linecap: round }
.ring-edge { fill: rgb(20 16 26 / 0.6); stroke: var(--ink); stroke-width: 9 }
.ring { fill: none; stroke: currentColor; stroke-width: 5 }

/* Whoever draws the zipper sets --halo, to show that it can be pulled. */
.halo { fill: currentColor; opacity: var(--halo, 0); transition: opacity 0.2s }
