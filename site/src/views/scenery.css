.sky-top { stop-color: light-dark(#cfe2e2, #232f4a) }
.sky-low { stop-color: light-dark(#f8ecd2, #9a7468) }
.hills { fill: light-dark(#dde0cb, #6b5866) }
.temple { fill: light-dark(#c6ceb2, #393a4c) }
.plain-far { stop-color: light-dark(#c6ceb2, #393a4c) }
.plain-near { stop-color: light-dark(#f1ecd9, #56535f) }

.rod { fill: #fff; stroke: #33241a; stroke-width: 0.6 }
.rod.red { fill: #c8372d }
.scales path { stroke: #fff }
.scales text {
  fill: #fff;
  stroke: rgb(40 28 18 / 0.75);
  stroke-width: 2.5;
  paint-order: stroke;
  font-size: 12px;
  font-weight: 600;
}

@media (width < 40rem) {
  .scales text { display: none }
}
