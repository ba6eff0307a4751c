.stage {
  position: absolute;
  width: 100%;
  height: 100%;
  overflow: visible;
  touch-action: none;
  user-select: none;
  -webkit-tap-highlight-color: transparent;
}

/* The look would dim a zipper whenever it's aria-disabled, which is during every tumble. */
.zipper { outline: none; opacity: 1; cursor: default }
.ready .zipper, .ready .handle { cursor: grab; --halo: 0.2 }
.ready:not(.holding) .handle:hover, .ready .handle.held { --halo: 0.5 }
.holding, .holding .zipper, .holding .handle { cursor: grabbing }

/* A ring is in a higher layer than its zipper, and lights up when either is pointed at. */
.ready:not(.holding) #zipper-0:hover ~ #ring-0,
.ready:not(.holding) #zipper-1:hover ~ #ring-1,
.ready:not(.holding) #zipper-2:hover ~ #ring-2,
.ready:not(.holding) #zipper-3:hover ~ #ring-3 { --halo: 0.5 }

.track { fill: none; stroke: transparent; stroke-width: 34; stroke-linecap: round; stroke-linejoin: round }
.held .track { stroke: rgb(255 245 226 / 0.12) }
.zipper:focus-visible .track { stroke: rgb(255 245 226 / 0.35) }
