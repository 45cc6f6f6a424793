// Converts between the wall's millimeters and the picture's units. A wall of any length fills the
// picture's width, and heights are always drawn to one scale.
import ../rules/column { Column }
import ../rules/measures { Point, column_spacing, first_year, last_year, wall_width }
import ../rules/walls

pub const width = 1200.0
pub const height = 450.0

const units_up = 0.08

// How much wall the picture's width stands for.
pub data Scale { length: Int } where length > 0

pub fn scale_for(wall: [Column]) -> Scale { Scale { length: walls.length_of(wall) } }

fn Scale.units_along(self) -> F64 { width / F64(@length) }

pub fn Scale.x_of(self, along: Int) -> F64 { F64(along) * @units_along() }

// The millimeters along the wall that so many of the picture's units stand for.
pub fn Scale.along(self, units: F64) -> Int { millimeters(units / @units_along()) }

pub fn y_of(up: Int) -> F64 { height - F64(up) * units_up }

// A place in a column, as an SVG path writes it.
pub fn Scale.corner(self, column: Int, up: Int) -> Text {
  "{@x_of(column * column_spacing).to_fixed(0)} {y_of(up).to_fixed(1)}"
}

// The millimeters along and up that a pointer covers by moving this far, on a picture that's
// `shown_width` pixels wide.
pub fn Scale.distance(self, right: F64, down: F64, shown_width: F64) -> (Int, Int) {
  zoom = width / shown_width
  (@along(right * zoom), millimeters(-down * zoom / units_up))
}

// The point of the wall that's nearest to a pixel of the picture.
pub fn Scale.point_at(self, x: F64, y: F64, shown_width: F64) -> Point {
  (along, up) = @distance(x, y - height * shown_width / width, shown_width)
  @nearest(along, up)
}

// The point of the wall that's nearest to a place which may be past its end.
pub fn Scale.nearest(self, along: Int, up: Int) -> Point { Point.nearest(min(along, @length), up) }

// Where pointing with the keys begins.
pub fn Scale.middle(self) -> Point {
  @nearest(@length / 2 / column_spacing * column_spacing, 2000)
}

fn millimeters(length: F64) -> Int { length.round().to_int_clamped(-wall_width, wall_width) }

// How far along the timeline a year is.
pub fn percent_along(year: Int) -> F64 {
  F64(year - first_year) * 100.0 / F64(last_year - first_year)
}

expect Scale { length: 24_000 }.corner(120, 2500) == "600 250.0"
expect Scale { length: 24_000 }.point_at(300.0, 125.0, 600.0) == Point { x: 12_000, height: 2500 }
expect Scale { length: 24_000 }.distance(10.0, 8.0, 1200.0) == (200, -100)
expect Scale { length: 6000 }.corner(30, 2500) == "600 250.0"
expect Scale { length: 6000 }.point_at(610.0, 125.0, 600.0) == Point { x: 6000, height: 2500 }
expect Scale { length: 6000 }.distance(10.0, 8.0, 1200.0) == (50, -100)
