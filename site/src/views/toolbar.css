header {
  display: flex;
  align-items: center;
  gap: 10px;
  padding: 7px 12px;
  border-bottom: 1px solid var(--line);
}

h1 { display: flex; align-items: center; gap: 8px; margin: 0; font-size: 14px }
img { width: 26px; height: 26px }
.cluster { display: flex; align-items: center; gap: 3px }
.primary { margin-left: 8px }
.last { margin-left: auto }

@media (width >= 1100px) {
  h1 { width: 214px }
}

/* The buttons' labels need the title's room. */
@media (width < 900px) {
  h1 span { display: none }
}

/* Buttons are larger on a touch screen, so the title goes sooner, and then the tools' labels. */
@media (any-pointer: coarse) and (width < 1100px) {
  h1 span { display: none }
}

@media (any-pointer: coarse) and (width < 940px) {
  .tools :global(.wide-only) { display: none }
}

@media (width < 700px) {
  header, .cluster { gap: 0 }
  h1 { display: none }
}

/* On a phone the icons share what room there is, so that they stay on one row. */
@media (width < 430px) {
  header { padding-inline: 4px }
  .cluster :global([data-tip]) { width: calc((100vw - 110px) / 7); min-width: 0; padding-inline: 0 }
}
