.at-work { pointer-events: none }
.water { fill: light-dark(#6fb3c4, #3d7f95); fill-opacity: 0.72 }
.ripple { fill: none; stroke: #eefbff; stroke-width: 2; stroke-dasharray: 46 8 12 8; opacity: 0.8 }
.rain {
  stroke: light-dark(#4d8296, #9cc9da);
  stroke-width: 1.8;
  stroke-dasharray: 11 13;
  stroke-linecap: round;
}

.laborer {
  color: light-dark(#33241a, #ecdfc9);
  fill: none;
  stroke: currentColor;
  stroke-width: 3.2;
  stroke-linecap: round;
  stroke-linejoin: round;
}
.laborer circle { fill: currentColor }
.basket { fill: #b9683f; stroke-width: 1.5 }
.hoe { stroke-width: 2.4; transform-origin: 3px -29px }

@media (prefers-reduced-motion: no-preference) {
  .moving .ripple { animation: flow 3s linear infinite }
  .moving .rain { animation: flow 0.6s linear infinite }
  .moving .hoe { animation: swing 0.35s ease-in infinite alternate }
  .moving .bearer { animation: step 0.25s ease-in-out infinite alternate }
}

@keyframes flow { to { stroke-dashoffset: -74 } }
@keyframes swing { from { rotate: -85deg } to { rotate: 25deg } }
@keyframes step { to { translate: 0 -3px } }
