svg { display: block; width: 100%; user-select: none }
.outline, .recorded, .recorded-halo {
  fill: none;
  stroke: #fff;
  stroke-width: 2.2;
  stroke-linecap: round;
}
.recorded-halo { stroke: #33241a; stroke-width: 4 }
.unlike { shape-rendering: crispEdges }
.layer-name {
  font-size: 16px;
  font-weight: 700;
  text-anchor: middle;
  fill: #fff;
  stroke: #33241a;
  stroke-width: 3.5;
  stroke-linejoin: round;
  paint-order: stroke;
}

@media (width < 40rem) {
  .layer-name { font-size: 27px; stroke-width: 6 }
}
