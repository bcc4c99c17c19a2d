span { display: flex; gap: 0.1em; color: #9c8a72; }
span :global(svg) { width: 1em; height: 1em; }
.earned { color: #d08c0c; }
.earned :global(svg) { fill: #f5b82e; }
