// Draws soil, in the colors and hatchings of a section drawing.
import ../drawing/strata { Strata, bedrock_path }
import ../rules/column { Column }
import ../rules/legends { Legend, Texture }

// The rock, and every bed on it. This goes inside an <svg> that has the picture's frame.
pub view Ground(wall: [Column], strata: Strata, legend: Legend) {
  live rock = bedrock_path(wall)

  <path class="rock" d={@rock}/>
  <path d={@rock} fill="url(#texture-rock)"/>
  for bed in strata.beds {
    entry = legend.entry(bed.layer)
    <path class="bed" data-layer={bed.layer.code()} d={bed.area} fill={entry.color}/>
    <path d={bed.area} fill={hatching(entry.texture)}/>
  }
  <path class="laminae" d={strata.laminae}/>
  for bed in strata.beds { <path class="edges" d={bed.edges}/> }
}

table hatching(texture: Texture) -> Literal {
  :clay   => "url(#texture-clay)"
  :silt   => "url(#texture-silt)"
  :sand   => "url(#texture-sand)"
  :gravel => "url(#texture-gravel)"
  :rubble => "url(#texture-rubble)"
  :rammed => "url(#texture-rammed)"
  :peat   => "url(#texture-peat)"
}

// The page draws these once, and every picture of soil refers to them.
pub view Textures() {
  <svg class="textures" aria-hidden="true">
    <defs>
      <pattern id="texture-clay" width="38" height="16" patternUnits="userSpaceOnUse">
        <path d="M2 4h14M21 12h13"/>
      </pattern>
      <pattern id="texture-silt" width="34" height="22" patternUnits="userSpaceOnUse">
        <path d="M3 5h5M21 16h5M17 4h.1M8 16h.1M29 8h.1"/>
      </pattern>
      <pattern id="texture-sand" width="19" height="17" patternUnits="userSpaceOnUse">
        <path class="grains" d="M2 3h.1M10 2h.1M16 7h.1M6 9h.1M12 12h.1M3 15h.1M17 15h.1"/>
      </pattern>
      <pattern id="texture-gravel" width="37" height="27" patternUnits="userSpaceOnUse">
        <ellipse cx="7" cy="7" rx="4.5" ry="3"/>
        <ellipse cx="26" cy="9" rx="2.5" ry="2"/>
        <ellipse cx="17" cy="20" rx="3.5" ry="2.5"/>
        <path class="grains" d="M32 21h.1M4 20h.1M17 4h.1"/>
      </pattern>
      <pattern id="texture-rubble" width="52" height="34" patternUnits="userSpaceOnUse">
        <path d="M3 5l17-2 1 7-17 2zM30 17l17 3-1 7-17-3zM8 24l8 1-1 6-8-1zM35 4l7 2-2 5-7-2z"/>
      </pattern>
      <pattern id="texture-rammed" width="30" height="26" patternUnits="userSpaceOnUse">
        <path d="M3 9l5-6M7 9l5-6M18 16l5 6M22 16l5 6"/>
      </pattern>
      <pattern id="texture-peat" width="36" height="18" patternUnits="userSpaceOnUse">
        <path class="pale" d="M2 5q3-3 6 0t6 0M20 14q3-3 6 0t6 0"/>
      </pattern>
      <pattern id="texture-rock" width="30" height="22" patternUnits="userSpaceOnUse">
        <path class="pale" d="M4 5h6M7 2v6M19 16h6M22 13v6"/>
      </pattern>
      <pattern
        id="texture-unlike"
        width="9"
        height="9"
        patternUnits="userSpaceOnUse"
        patternTransform="rotate(45)"
      >
        <path class="alarm-ground" d="M0 0h9v9H0Z"/>
        <path class="alarm" d="M4.5 0v9"/>
      </pattern>
    </defs>
  </svg>
}
