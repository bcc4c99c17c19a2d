canvas {
  position: absolute;
  inset: 0;
  width: 100%;
  height: 100%;
  cursor: grab;
  touch-action: none;
}

.over-knob { cursor: pointer; }
.holding { cursor: grabbing; }
.fired { cursor: default; touch-action: auto; }
