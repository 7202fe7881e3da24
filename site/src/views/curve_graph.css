.graph {
  display: grid;
  min-width: 260px;
  border-radius: var(--radius);
  background: var(--well);
  cursor: grab;
  touch-action: none;
}

svg { width: 100%; height: 180px; overflow: visible }
rect { fill: #ffffff05; stroke: var(--line) }
path { fill: none; stroke-linecap: round }
line { stroke: var(--playhead); stroke-dasharray: 2 3 }
.arms { stroke: #77748f }
.line { stroke: var(--selection); stroke-width: 2.5 }
.now { fill: var(--playhead) }
.grip { fill: #fff; stroke: var(--well); stroke-width: 2 }
