.stage {
  position: absolute;
  width: 100%;
  height: 100%;
  overflow: visible;
  touch-action: none;
  user-select: none;
  -webkit-tap-highlight-color: transparent;
}

/* The look would dim a zipper whenever it's aria-disabled, which is during every tumble. */
.zipper { outline: none; opacity: 1; cursor: default }
.ready .zipper { cursor: grab; --halo: 0.2 }
.ready:not(.holding) .zipper:hover, .ready .zipper.held { --halo: 0.5 }
.holding, .holding .zipper { cursor: grabbing }

.track { fill: none; stroke: transparent; stroke-width: 34; stroke-linecap: round; stroke-linejoin: round }
.held .track { stroke: rgb(255 245 226 / 0.12) }
.zipper:focus-visible .track { stroke: rgb(255 245 226 / 0.35) }
