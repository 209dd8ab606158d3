.sheet {
  position: absolute;
  inset: 0;
  width: 100%;
  height: 100%;
  pointer-events: none;
  will-change: transform;
  stroke-linecap: round;
  stroke-linejoin: round;
}
