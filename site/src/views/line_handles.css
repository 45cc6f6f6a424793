.reach, .bar, .grab { fill: none; stroke-linecap: round }
.reach {
  stroke: #fff;
  stroke-width: 1.6;
  stroke-dasharray: 7 6;
  pointer-events: none;
  filter: drop-shadow(0 0 1px #000);
}
.bar { stroke: #fff; stroke-width: 4.5 }
.line .bar, .handle { filter: drop-shadow(0 0 2px rgb(0 0 0 / 0.8)) }
.grab { stroke: transparent; stroke-width: 22; cursor: move }
.handle { fill: #1f6f78; stroke: #fff; stroke-width: 3; cursor: move }

.ghost-soil {
  fill-opacity: 0.42;
  stroke: #33241a;
  stroke-width: 1.2;
  stroke-dasharray: 4 4;
  pointer-events: none;
}

@media (pointer: coarse) {
  .handle { r: 22px; stroke-width: 7 }
  .grab { stroke-width: 70 }
}
