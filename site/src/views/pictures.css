.picture {
  flex: none;
  width: var(--picture-size, 2.75rem);
  height: var(--picture-size, 2.75rem);
  overflow: visible;
  stroke: var(--outline);
  stroke-width: 1.5;
  stroke-linecap: round;
  stroke-linejoin: round;
}

.wire { fill: none; stroke: var(--wire); stroke-width: 3.2; }
.wood { fill: #e3b574; }
.steel { fill: #d5dbdf; }
.paint { fill: var(--paint); }
.rubber { fill: var(--rubber); }

.paint-0 { --paint: #d9503c; }
.paint-1 { --paint: #f5b921; }
.paint-2 { --paint: #2f9c95; }
.paint-3 { --paint: #4a86cf; }
.paint-4 { --paint: #5fa348; }
