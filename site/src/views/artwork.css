text { dominant-baseline: central; white-space: pre }
.bold { font-weight: 650 }
.centered { text-anchor: middle }
.shadow { filter: drop-shadow(0 14px 22px rgb(10 6 40 / 0.35)) }
