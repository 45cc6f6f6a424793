.sky-top { stop-color: light-dark(#cfe2e2, #18242f) }
.sky-low { stop-color: light-dark(#f8ecd2, #3a3b44) }
.hills { fill: light-dark(#dde0cb, #323a40) }
.temple { fill: light-dark(#c6ceb2, #27312f) }
.plain-far { stop-color: light-dark(#c6ceb2, #27312f) }
.plain-near { stop-color: light-dark(#f1ecd9, #2b2d31) }

.rod { fill: #fff; stroke: #33241a; stroke-width: 0.6 }
.rod.red { fill: #c8372d }
.scales path { stroke: #fff }
.scales text {
  fill: #fff; stroke: rgb(40 28 18 / 0.75); stroke-width: 2.5; paint-order: stroke;
  font-size: 12px; font-weight: 600;
}
