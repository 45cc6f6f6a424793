// Works out which find is being pointed at.
import ./frame { Scale }
import ./pins { spot_of }
import ../rules/finds { Find }
import ../rules/measures { Point }

// A marker is 9 of the picture's units from its middle to its points, and is reached from a little
// further. The reach along is in those units, since each wall is stretched to fill the picture.
// Heights have one scale, so the reach up is in millimeters, and comes to 12.8 units.
const reach_along = 12.5
const reach_up = 160

// Of the finds that are within reach of this point, returns the one whose marker is nearest. Of two
// that are equally near, it's the later.
pub fn find_near(point: Point, finds: [Find], scale: Scale) -> Find? {
  claim (result is none) == every find in finds { not is_in_reach(find, point, scale) }
  claim if result is some(named) {
    finds.has(named) and is_in_reach(named, point, scale) and every other in finds {
      not is_in_reach(other, point, scale)
        or remoteness(named, point, scale) <= remoteness(other, point, scale)
    }
  }

  in_reach = finds.filter(find => is_in_reach(find, point, scale))
  in_reach.reversed().min_by(find => remoteness(find, point, scale))
}

// At the wall's ends a marker is drawn aside, so a find is reached from there or from its own
// place.
fn is_in_reach(find: Find, point: Point, scale: Scale) -> Bool {
  margin = scale.along(F64(pins.margin))
  drawn_at = find.at.x.clamp(margin, scale.length - margin)
  min((find.at.x - point.x).abs(), (drawn_at - point.x).abs()) <= scale.along(reach_along)
    and (find.at.height - point.height).abs() <= reach_up
}

// The square of the distance on the picture from a point to the middle of a find's marker. It's in
// whole hundredths of a unit, so that rounding doesn't break a tie.
fn remoteness(find: Find, point: Point, scale: Scale) -> Int {
  middle = spot_of(find.at, scale)
  across = middle.x * 100 - hundredths(scale.x_of(point.x))
  down = middle.y * 100 - hundredths(frame.y_of(point.height))
  across * across + down * down
}

fn hundredths(units: F64) -> Int {
  (units * 100.0).round().to_int() else panic("a point of the wall is in the picture")
}
