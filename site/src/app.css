main { height: 100dvh; overflow: clip }
