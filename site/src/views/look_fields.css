.fields { display: grid; grid-template-columns: repeat(2, minmax(0, 1fr)); gap: 8px 6px }
.whole { grid-column: 1 / -1 }
.field.whole :global(input) { text-align: left }
.field input[type="color"] { height: 18px; margin-left: 22px; cursor: pointer }

.field select {
  flex: 1;
  height: 100%;
  min-height: 0;
  margin-right: -8px;
  border: 0;
  outline: none;
  background-color: var(--field);
  box-shadow: none;
  color: var(--foreground);
  font-size: 13px;
}
