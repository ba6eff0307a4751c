.raccoon { stroke: var(--ink); stroke-width: 2.5; stroke-linejoin: round; stroke-linecap: round }
.fur { fill: #9492a0 }
.pale { fill: #f4f0ea }
.sooty { fill: #302c3a }
.smiling-eye { fill: none; stroke: white; stroke-width: 4 }

.tail { fill: none; transform-origin: -30px 96px; animation: wag 2.4s ease-in-out infinite alternate }
.tail-edge { stroke-width: 37 }
.tail-fur { stroke: #9492a0; stroke-width: 32 }
.tail-rings { stroke: #302c3a; stroke-width: 32; stroke-dasharray: 12 12; stroke-linecap: butt }

.eye { transform-origin: 0 -25px; animation: blink 5s infinite }
.arm { rotate: 32deg; transition: rotate 0.3s }
.mood-eager .arm, .mood-delighted .arm { rotate: -122deg }
.mood-startled .arm { rotate: 150deg }
.mood-delighted { animation: hop 0.3s ease-out 8 alternate }
.mood-delighted .tail { animation-duration: 0.3s }
.mood-startled { animation: hop 0.14s ease-out 2 alternate }

@keyframes wag {
  to { rotate: -14deg }
}

@keyframes hop {
  to { translate: 0 -16px }
}

@keyframes blink {
  0%, 94%, 100% { scale: 1 1 }
  97% { scale: 1 0.1 }
}
