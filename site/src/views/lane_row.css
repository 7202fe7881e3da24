.lane { display: grid; grid-template-columns: var(--names) 1fr var(--gutter); height: 24px }
.lane.tint-all { height: 22px }
.lane:hover { background: #ffffff07 }
.lane.selected { background: #8f82ff12 }

.layer, .property { padding: 0 14px; overflow: hidden; white-space: nowrap }

.layer {
  display: block;
  min-height: 0;
  background: none;
  text-align: left;
  text-overflow: ellipsis;
}

.selected .layer { font-weight: 650 }

.property {
  display: flex;
  align-items: center;
  justify-content: space-between;
  padding-left: 26px;
  color: var(--tint);
  font-size: 12px;
}

.value { color: var(--muted-foreground); font: 11px var(--mono) }

.track { position: relative; touch-action: pan-y }
.bar, .key, svg { position: absolute }

.bar {
  inset-block: 2px;
  border-radius: 4px;
  background: color-mix(in srgb, var(--tint) 17%, transparent);
  cursor: grab;
}

.tint-all .bar { inset-block: 7px; background: color-mix(in srgb, var(--tint) 55%, transparent) }
.bar:hover { filter: brightness(1.35) }

svg { top: 5px; width: 100%; height: 14px; overflow: visible; pointer-events: none }
polyline { fill: none; stroke: var(--tint); stroke-width: 1.5; vector-effect: non-scaling-stroke }

.key {
  inset-block: 0;
  z-index: 2;
  width: 16px;
  min-height: 0;
  margin-left: -8px;
  padding: 0;
  background: none;
  cursor: ew-resize;
}

.key::before {
  content: "";
  position: absolute;
  inset: calc(50% - 4.5px);
  border-radius: 2px;
  rotate: 45deg;
  background: var(--tint);
  box-shadow: 0 0 0 1.5px var(--panel);
}

.key:hover::before { scale: 1.2 }

.key[aria-pressed="true"]::before {
  background: #fff;
  box-shadow: 0 0 0 1.5px var(--panel), 0 0 0 3px #fff;
}
