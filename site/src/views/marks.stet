// The evidence, marked on the wall: its finds, and the places where the story contradicts it.
import ../drawing/frame { Scale }
import ../drawing/places { dotted, places_of }
import ../rules/finds { Find }
import ../rules/measures { Point, last_year }
import ../rules/section { Section }
import ../state/evidence
import ../state/picture

// A find is hollow until it could have been made.
pub view Finds(finds: [Find], year: Int, scale: Scale) {
  for index, find in finds key index {
    <g class="find" class.unmade={year < find.made} transform={placed_at(find.at, scale)}>
      <path d="M0-9L9 0L0 9L-9 0Z"/>
      <text y="24">"{find.made}"</text>
    </g>
  }
}

// The pins are drawn last, so that no line covers one.
pub view Flags() {
  live marks = evidence.marked.map(finding => {
    places_of(finding.problem, finding.number, evidence.finished, evidence.record)
  })

  <g class="problems">
    for mark in @marks {
      <path class="halo" d={dotted(mark.wrong, picture.scale)}/>
      <path class="wanted" d={dotted(mark.wanted, picture.scale)}/>
    }
    for mark in @marks {
      <path class="wrong" d={dotted(mark.wrong, picture.scale)}/>
    }
    for mark in @marks {
      <g class="pin" transform={placed_at(mark.flag, picture.scale)}>
        <path d="M0 0C-4-8-13-13-13-24a13 13 0 0 1 26 0C13-13 4-8 0 0Z"/>
        <text y="-18.5">"{mark.number}"</text>
      </g>
    }
  </g>
}

// Marks are kept a little inside the picture, so that none is cut off.
fn placed_at(point: Point, scale: Scale) -> Text {
  x = scale.x_of(point.x).clamp(14.0, frame.width - 14.0)
  "translate({x.to_fixed(0)} {frame.y_of(point.height).to_fixed(0)})"
}
