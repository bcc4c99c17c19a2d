.paper { grid-area: sheet; position: relative; margin: 0; background: var(--paper); }
canvas { position: absolute; inset: 0; width: 100%; height: 100%; cursor: grab; touch-action: none; }
.holding { cursor: grabbing; }
