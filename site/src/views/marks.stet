// The evidence, marked on the wall: its finds, and the places where the story contradicts it.
import ../drawing/frame { Scale }
import ../drawing/pins { Spot, markers_for, spot_of }
import ../drawing/places { Places, dotted }
import ../rules/finds { Find }
import ../state/picture

// A find is hollow until it could have been made.
pub view Finds(finds: [Find], year: Int, scale: Scale) {
  live markers = markers_for(finds, scale)
  live dated = pins.dated(@markers, picture.zoom)

  for marker in pins.in_drawing_order(@markers, @dated, picture.zoom) key marker.find {
    <g class="find" class.unmade={year < marker.made} transform={placed_at(marker.spot)}>
      <path d="M0-9L9 0L0 9L-9 0Z"/>
      if @dated.has(marker) { <text y="24">"{marker.made}"</text> }
    </g>
  }
}

// The lines go under the finds, so that they don't cover a year.
pub view WrongContacts(marks: [Places]) {
  <g class="problems">
    for mark in marks {
      <path class="halo" d={dotted(mark.wrong, picture.scale)}/>
      <path class="wanted" d={dotted(mark.wanted, picture.scale)}/>
    }
    for mark in marks {
      <path class="wrong" d={dotted(mark.wrong, picture.scale)}/>
    }
  </g>
}

// A pin that stands aside has a thread to its place.
pub view Pins(marks: [Places]) {
  live dated = pins.dated(markers_for(picture.finds, picture.scale), picture.zoom)
  live standing = pins.arranged(
    marks.map(mark => (mark.number, spot_of(mark.flag, picture.scale))),
    @dated.map(marker => marker.spot),
    picture.zoom,
  )

  <g class="problems">
    for pin in @standing if pin.tip != pin.place {
      <path class="thread" d="M{pin.tip.x} {pin.tip.y}L{pin.place.x} {pin.place.y}"/>
    }
    for pin in @standing {
      <g class="pin" transform={placed_at(pin.tip)}>
        <path d="M0 0C-4-8-13-13-13-24a13 13 0 0 1 26 0C13-13 4-8 0 0Z"/>
        <text y="-18.5">"{pin.number}"</text>
      </g>
    }
  </g>
}

fn placed_at(spot: Spot) -> Text { "translate({spot.x} {spot.y})" }
