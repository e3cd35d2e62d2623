.picker {
  margin: 0 6px 0 42px;
  outline-offset: 3px;
  cursor: pointer;
  touch-action: pan-y pinch-zoom;
  user-select: none;
}
