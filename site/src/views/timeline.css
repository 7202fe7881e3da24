.timeline {
  --names: min(170px, 26vw);
  --gutter: 22px;
  height: 100%;
  overflow: hidden auto;
  scroll-padding-top: 28px;
  user-select: none;
}

.sheet { position: relative; min-height: 100%; isolation: isolate }
.sheet > .hint { padding: 40px 14px; text-align: center }

.heading {
  position: sticky;
  top: 0;
  z-index: 3;
  display: grid;
  grid-template-columns: var(--names) 1fr var(--gutter);
  align-items: center;
  border-bottom: 1px solid var(--line);
  background: var(--panel);
}

.heading .hint { padding-left: 14px; font-size: 11px }

.ruler {
  position: relative;
  height: 27px;
  font: 11px/27px var(--mono);
  cursor: ew-resize;
  touch-action: none;
}

.tick { position: absolute; translate: -50% 0; color: var(--muted-foreground) }
.tick.covered { opacity: 0 }

.thumb {
  position: absolute;
  bottom: 0;
  min-width: 34px;
  padding: 0 4px;
  border-radius: 5px;
  translate: -50% 0;
  background: var(--playhead);
  color: #1c0a10;
  font-weight: 700;
  line-height: 22px;
  text-align: center;
}

.guides { position: absolute; inset: 0 var(--gutter) 0 var(--names); pointer-events: none }
.guide, .playhead { position: absolute; inset-block: 0 }
.guide { z-index: -1; width: 1px; background: #ffffff0c }
.playhead { z-index: 1; width: 2px; margin-left: -1px; background: var(--playhead) }

@media (width < 700px) {
  .tick:nth-child(even) { display: none }
}
