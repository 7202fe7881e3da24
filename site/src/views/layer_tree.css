.layers { display: flex; flex-direction: column; height: 100% }
header { display: flex; align-items: center; padding: 6px 6px 2px 14px }
h2 { flex: 1 }
.hint { padding: 8px 14px }
.tree { flex: 1; min-height: 0; padding: 0 6px; border: 0; background: none }
.kind { display: inline-flex; flex: none; color: var(--muted-foreground) }
.name { overflow: hidden; text-overflow: ellipsis; white-space: nowrap }

.animated {
  flex: none;
  width: 6px;
  height: 6px;
  margin: 0 6px 0 auto;
  rotate: 45deg;
  background: var(--selection);
}
