// Converts between the wall's millimeters and the picture's units. As in most section drawings,
// heights are exaggerated.
import ../rules/measures { Point, column_spacing, first_year, last_year, wall_width }

pub const width = 1200.0
pub const height = 450.0

const units_along = width / F64(wall_width)
const units_up = 0.08

pub fn x_of(along: Int) -> F64 { F64(along) * units_along }

pub fn y_of(up: Int) -> F64 { height - F64(up) * units_up }

// A place in a column, as an SVG path writes it.
pub fn corner(column: Int, up: Int) -> Text {
  "{x_of(column * column_spacing).to_fixed(0)} {y_of(up).to_fixed(1)}"
}

// The millimeters along and up that a pointer covers by moving this far, on a picture that's
// `shown_width` pixels wide.
pub fn distance(right: F64, down: F64, shown_width: F64) -> (Int, Int) {
  scale = width / shown_width
  (millimeters(right * scale / units_along), millimeters(-down * scale / units_up))
}

// The point of the wall that's nearest to a pixel of the picture.
pub fn point_at(x: F64, y: F64, shown_width: F64) -> Point {
  (along, up) = distance(x, y - height * shown_width / width, shown_width)
  Point.nearest(along, up)
}

fn millimeters(length: F64) -> Int { length.round().to_int_clamped(-wall_width, wall_width) }

// How far along the timeline a year is.
pub fn percent_along(year: Int) -> F64 {
  F64(year - first_year) * 100.0 / F64(last_year - first_year)
}

expect corner(120, 2500) == "600 250.0"
expect point_at(300.0, 125.0, 600.0) == Point { x: 12_000, height: 2500 }
expect distance(10.0, 8.0, 1200.0) == (200, -100)
