.stage {
  position: relative;
  height: 100%;
  background: radial-gradient(#ffffff12 1px, transparent 1px) 0 0 / 18px 18px, var(--well);
}

#stage {
  position: absolute;
  width: 100%;
  height: 100%;
  touch-action: none;
  user-select: none;
  outline: none;
}

.drawing { cursor: crosshair }

.outline, .handle { stroke: #6a58f5; stroke-width: 1.5; vector-effect: non-scaling-stroke }
.outline { fill: none }
.handle { fill: #fff; cursor: nwse-resize }
.rightward { cursor: nesw-resize }
.origin { fill: none; stroke: #6a58f5; stroke-width: 1.5; pointer-events: none }
.origin path { vector-effect: non-scaling-stroke; stroke-linecap: round }
.halo { stroke: #fff; stroke-width: 3.5 }

.invitation {
  position: absolute;
  inset: 0;
  place-content: center;
  margin: 0 40px;
  color: #5f5e73;
  font-size: 15px;
  text-align: center;
  pointer-events: none;
}
