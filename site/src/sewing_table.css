.table {
  position: absolute;
  width: 100%;
  height: 100%;
  overflow: visible;
  touch-action: none;
  user-select: none;
  -webkit-tap-highlight-color: transparent;
}
