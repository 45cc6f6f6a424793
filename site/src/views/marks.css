text { font-weight: 700; text-anchor: middle; fill: #fff }

.find path { fill: #fff3c4; stroke: #33241a; stroke-width: 2 }
.find text {
  font-size: 14px;
  stroke: #33241a;
  stroke-width: 3.5;
  stroke-linejoin: round;
  paint-order: stroke;
}
.unmade { opacity: 0.6 }
.unmade path { fill: transparent; stroke: #fff; stroke-dasharray: 3 2 }

.problems { pointer-events: none }
.wanted, .halo, .wrong { fill: none; stroke-linecap: round }
.wanted { stroke: #fff; stroke-width: 3.2 }
.halo { stroke: #fff; stroke-width: 10 }
.wrong { stroke: #d92b1c; stroke-width: 7 }
.thread { stroke: #d92b1c; stroke-width: 2.5; stroke-linecap: round; filter: drop-shadow(0 0 1px #fff) }
.pin path { fill: #d92b1c; stroke: #fff; stroke-width: 2 }
.pin text { font-size: 16px }

/* The picture shrinks on a phone, so its marks are drawn larger. */
@media (width < 40rem) {
  .find > *, .pin > * { scale: 1.9 }
}
