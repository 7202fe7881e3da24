.ghost-frame { color: var(--earlier) }
.ghost-frame.later { color: var(--later) }
.ghost-frame :global(text) { fill: currentColor; fill-opacity: 0.5 }
rect { fill: currentColor; fill-opacity: 0.03; stroke: currentColor; vector-effect: non-scaling-stroke }

path { stroke-linecap: round; vector-effect: non-scaling-stroke }
.halo { stroke: #fff; stroke-width: 5.5 }
.trail { stroke: #5b4bdb; stroke-width: 3 }
