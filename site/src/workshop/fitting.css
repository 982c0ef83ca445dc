figure { flex: 1 1 17rem; max-width: 26rem; margin: 0 }
figcaption { display: grid; grid-template-columns: repeat(3, 1fr); margin-top: 0.2rem; text-align: center }
.raw-edge { stroke: #ff1f0f; stroke-width: 14 }

.sliders { display: grid; flex: 1 1 19rem; gap: 0.6rem }
.band-words { margin: 0 }
.row { justify-content: space-between }
.slider { grid-template-columns: 6.5rem minmax(0, 1fr) 3.6rem; gap: 0.4rem; align-items: center }
.length { font-weight: 400; font-variant-numeric: tabular-nums; text-align: end }
.slider > * { grid-column: auto }
