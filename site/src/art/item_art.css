.item { stroke: var(--ink); stroke-width: 2; stroke-linecap: round; stroke-linejoin: round }
.trim { fill: none }
.shine { fill: none; stroke: rgb(255 255 255 / 0.55); stroke-width: 3.5 }
.speckles { stroke: rgb(255 255 255 / 0.7); stroke-width: 2.5 }
