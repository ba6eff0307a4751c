path { stroke-linecap: round; stroke-linejoin: round }

.quilting, .middle, .fold, .seam-edge, .seam, .thread, .crease, .rope-edge, .rope { fill: none }

.quilting { stroke: rgb(255 225 180 / 0.08); stroke-width: 1.5; stroke-dasharray: 4 4 }
.middle { stroke: rgb(255 245 226 / 0.22); stroke-width: 2; stroke-dasharray: 1 9 }
.fold { stroke: rgb(0 0 0 / 0.16); stroke-width: 30 }
.seam-edge { stroke: var(--ink); stroke-width: 14 }
.seam { stroke: #8b9a55; stroke-width: 10 }
.thread { stroke: #eef0c8; stroke-width: 1.6; stroke-dasharray: 5 6 }
.canvas { fill: #8b9a55; stroke: var(--ink); stroke-width: 2.5 }
.crease { stroke: #5d6a37; stroke-width: 2.5 }
.rope-edge { stroke: var(--ink); stroke-width: 11 }
.rope { stroke: #e0bd84; stroke-width: 7 }
