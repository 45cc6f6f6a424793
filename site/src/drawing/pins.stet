// Leaves out the finds' years that would overlap, and stands the contradictions' pins where none
// hides another, or a year. All this is in the picture's own units.
import ./frame { Scale }
import ../rules/finds { Find, FindYear }
import ../rules/measures { Point }

pub data Spot { x: Int, y: Int }

// A pin's tip is on its place, unless it has had to stand aside.
pub data Pin { key number: Int, place: Spot, tip: Spot }

// A find's mark, and the year that may be written under it. `find` is its position among the finds.
pub data Marker { find: Size, spot: Spot, made: FindYear }

data Area { left: Int, top: Int, right: Int, bottom: Int }

// How large the marks are drawn, as a percentage. marks.css enlarges them on a phone.
pub table Zoom | percent: Int {
  desktop      | 100
  phone        | 190
}

const picture = Area { left: 0, top: 0, right: whole(frame.width), bottom: whole(frame.height) }

fn whole(units: F64) -> Int { units.to_int() else panic("the frame has a size") }

// The caption's year takes this much of the smallest picture.
const caption = Area { left: 0, top: 0, right: 270, bottom: 95 }

// Marks are kept this far inside the picture, so that none is cut off.
pub const margin = 14

// A year is written under its marker, from this far below the middle down to this far. Four digits
// reach this far to each side.
const year_top = 10
const year_bottom = 28
const longest_year_reach = 19

pub fn spot_of(point: Point, scale: Scale) -> Spot {
  Spot {
    x: scale.x_of(point.x).round().to_int_clamped(margin, picture.right - margin),
    y: frame.y_of(point.height).round().to_int_clamped(0, picture.bottom),
  }
}

pub fn markers_for(finds: [Find], scale: Scale) -> List<Marker> {
  List.filled_by(finds.size, at => Marker {
    find: at,
    spot: spot_of(finds[at].at, scale),
    made: finds[at].made,
  })
}

// Returns the markers whose years are shown. Of two from one year, the first has the first chance.
pub fn dated(markers: [Marker], zoom: Zoom) -> List<Marker> {
  claim every j, shown in result {
    markers.has(shown) and every i in 0..j { not shown.clashes_with(result[i], zoom) }
  }

  // A year only gives way to one that's shown, and is no earlier.
  claim every marker in markers {
    result.has(marker) or any shown in result {
      shown.made >= marker.made and marker.clashes_with(shown, zoom)
    }
  }

  var kept = List<Marker>()
  latest_first = markers.sorted_by(it => -it.made)
  for at, marker in latest_first {
    invariant every shown in kept { latest_first[..at].has(shown) }
    invariant every done in latest_first[..at] {
      kept.has(done)
        or any shown in kept { shown.made >= done.made and done.clashes_with(shown, zoom) }
    }

    if not kept.any(shown => marker.clashes_with(shown, zoom)) { kept.push(marker) }
  }

  kept
}

// The markers that lie on a year are drawn first, so that they don't hide it. A year is under its
// own marker, so those go from the bottom up. The rest keep their order.
pub fn in_drawing_order(markers: [Marker], shown: [Marker], zoom: Zoom) -> List<Marker> {
  markers.sorted_by(marker => {
    diamond = area_at(marker.spot, 10, -10, 10, zoom)
    if shown.any(other => diamond.overlaps(other.year_area(zoom))) { -marker.spot.y } else { 1 }
  })
}

fn Marker.clashes_with(self, other: Marker, zoom: Zoom) -> Bool {
  @year_area(zoom).overlaps(other.year_area(zoom))
}

// A short year takes less room, and so leaves more for its neighbors.
fn Marker.year_area(self, zoom: Zoom) -> Area {
  reach = match @made {
    1..=9 => 7
    10..=99 => 11
    100..=999 => 15
    else => longest_year_reach
  }

  area_at(@spot, reach, year_top, year_bottom, zoom)
}

// Takes each pin's number and place, and the spots of the finds whose years are shown. If the
// picture fills up, the last pins are left out.
pub fn arranged(places: [(Int, Spot)], finds: [Spot], zoom: Zoom) -> List<Pin> {
  claim every j, pin in result {
    every i in 0..j {
      not pin_area(pin.tip, zoom).overlaps(pin_area(result[i].tip, zoom))
    }
  }

  claim every pin in result {
    not pin_area(pin.tip, zoom).overlaps(caption) and every find in finds {
      not pin_area(pin.tip, zoom).overlaps(kept_from_pins(find, zoom))
    }
  }

  var pins = List<Pin>()
  var taken = finds.map(find => kept_from_pins(find, zoom)) + [caption]
  for (number, place) in places {
    invariant every pin in pins { taken.has(pin_area(pin.tip, zoom)) }

    tip = free_spot_near(place, taken, zoom) else continue
    pins.push(Pin { number, place, tip })
    taken.push(pin_area(tip, zoom))
  }

  pins
}

fn free_spot_near(place: Spot, taken: [Area], zoom: Zoom) -> Spot? {
  claim if result is some(tip) { is_free(pin_area(tip, zoom), taken) }

  if is_free(pin_area(place, zoom), taken) { return place }

  // The spots are a pin's width apart, and half its height.
  (across, down) = (30 * zoom.percent / 100, 20 * zoom.percent / 100)
  var spots = List<Spot>()
  for x in place.x % across..picture.right by across {
    for y in place.y % down..=picture.bottom by down { spots.push(Spot { x, y }) }
  }

  spots.sort_by(spot => (spot.x - place.x).pow(2) + (spot.y - place.y).pow(2))
  spots.first_where(spot => is_free(pin_area(spot, zoom), taken))
}

fn is_free(area: Area, taken: [Area]) -> Bool {
  area.left >= picture.left
    and area.right <= picture.right
    and area.top >= picture.top
    and taken.all(other => not area.overlaps(other))
}

fn Area.overlaps(self, other: Area) -> Bool {
  @left < other.right and other.left < @right and @top < other.bottom and other.top < @bottom
}

fn pin_area(tip: Spot, zoom: Zoom) -> Area { area_at(tip, 14, -39, 0, zoom) }

// A pin keeps clear of a year's area as if the year had four digits, and may come a unit closer
// above and below. Using `year_area` here would move pins, and using this there would change which
// years are shown.
fn kept_from_pins(find: Spot, zoom: Zoom) -> Area {
  area_at(find, longest_year_reach, year_top + 1, year_bottom - 1, zoom)
}

fn area_at(spot: Spot, reach: Int, top: Int, bottom: Int, zoom: Zoom) -> Area {
  Area {
    left: spot.x - reach * zoom.percent / 100,
    top: spot.y + top * zoom.percent / 100,
    right: spot.x + reach * zoom.percent / 100,
    bottom: spot.y + bottom * zoom.percent / 100,
  }
}
