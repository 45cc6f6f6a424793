.textures { position: absolute; width: 0; height: 0 }
pattern * { fill: none; stroke: rgb(40 24 10 / 0.3); stroke-width: 1; stroke-linecap: round }
pattern .grains { stroke-width: 1.8 }
pattern .pale { stroke: rgb(255 240 220 / 0.22) }
pattern .alarm { stroke: #d92b1c; stroke-width: 3 }
pattern .alarm-ground { fill: rgb(255 255 255 / 0.3); stroke: none }

.rock { fill: #3d3835 }
.laminae { fill: none; stroke: rgb(255 248 235 / 0.2); stroke-width: 0.8 }
.edges { fill: none; stroke: #33241a; stroke-width: 1.1; stroke-linecap: round }
