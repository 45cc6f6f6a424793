// What's around the soil in the picture: the temple behind it, and the surveyor's scales.
import ../drawing/frame { Scale }

pub view Backdrop() {
  <defs>
    <linearGradient id="sky" x1="0" y1="0" x2="0" y2="1">
      <stop class="sky-top" offset="0"/>
      <stop class="sky-low" offset="0.45"/>
    </linearGradient>
    <linearGradient id="plain" x1="0" y1="0" x2="0" y2="1">
      <stop class="plain-far" offset="0.02"/>
      <stop class="plain-near" offset="0.2"/>
    </linearGradient>
  </defs>
  <rect width={frame.width} height={frame.height} fill="url(#sky)"/>
  <path class="hills" d="M0 150q90-42 190-20t190-16q70-22 150 6t190 4q120-44 250-12t230-2V450H0Z"/>
  <g class="temple">
    <Stupa x={680.0} scale={1.0}/>
    <Stupa x={788.0} scale={0.5}/>
    for (x, scale) in [(568.0, 0.9), (592.0, 0.65), (848.0, 0.8), (1120.0, 1.1), (1152.0, 0.8)]
        key x.to_fixed(0) {
      <Palm x={x} scale={scale}/>
    }
    <path d="M0 158q300-10 600-8t600 6V450H0Z" fill="url(#plain)"/>
  </g>
}

view Stupa(x: F64, scale: F64) {
  <path
    transform="translate({x} 152) scale({scale})"
    d="M-68 4V-8h7v-7h7v-7h5a49 52 0 0 1 38-50v-13h6l5-42 5 42h6v13a49 52 0 0 1 38 50h5v7h7v7h7V4Z"
  />
}

view Palm(x: F64, scale: F64) {
  <path
    transform="translate({x} 158) scale({scale})"
    d="M-2 0q5-34 2-62q-14 2-22 16q0-18 18-20q-14-6-26 2q10-16 28-6q-4-12-14-14q16-2 18 12q8-14 22-10q-12 2-17 12q18-6 26 10q-12-8-25-5q16 4 17 20q-8-14-21-15q5 30 0 60Z"
  />
}

// A ranging rod marks the heights, and a tape the distance along the wall.
pub view Scales(scale: Scale) {
  step = if scale.length > 12_000 { 4 } else if scale.length > 6000 { 2 } else { 1 }

  <g class="scales" aria-hidden="true">
    for half in 0..8 {
      <rect
        class="rod"
        class.red={half % 2 == 0}
        x="8"
        y={frame.y_of(half * 500 + 500)}
        width="5"
        height="40"
      />
    }
    for meters in 1..=4 {
      <text x="18" y={frame.y_of(meters * 1000) + 4.0}>"{meters} m"</text>
    }
    for meters in step..24 by step if scale.x_of(meters * 1000) < frame.width - 40.0 {
      <path d="M{scale.x_of(meters * 1000)} {frame.height}v-7"/>
      <text x={scale.x_of(meters * 1000) + 5.0} y={frame.height - 4.0}>"{meters} m"</text>
    }
  </g>
}
