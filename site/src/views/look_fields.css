.fields { display: grid; grid-template-columns: repeat(2, minmax(0, 1fr)); gap: 8px 6px }
.whole { grid-column: 1 / -1 }
.field.whole input { text-align: left }
.field input[type="color"] { height: 18px; margin-left: 22px; cursor: pointer }
