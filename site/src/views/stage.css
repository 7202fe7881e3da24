.stage {
  position: relative;
  height: 100%;
  background: radial-gradient(#ffffff12 1px, transparent 1px) 0 0 / 18px 18px, var(--well);
}

#stage { position: absolute; width: 100%; height: 100%; touch-action: none; user-select: none; outline: none }
