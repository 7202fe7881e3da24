.ghost-frame { color: var(--earlier); fill-opacity: 0.28; stroke-opacity: 0.65 }
.ghost-frame.later { color: var(--later) }
.outlines .ghost-frame { fill-opacity: 0; stroke-opacity: 0.55 }

rect, path { vector-effect: non-scaling-stroke }
rect { stroke: currentColor }
path { stroke-linecap: round }
.halo { stroke: #fff; stroke-width: 4.5 }
.trail { stroke: #5b4bdb; stroke-width: 2.5 }
