// How time and the trench wall are measured. Every length is in millimeters.

pub const first_year = 700
pub const last_year = 1700

// Time moves in steps of this many years, and a step is named by the year in which it begins.
pub const step_years = 5

// No wall is longer or higher than this.
pub const wall_width = 24_000
pub const wall_height = 5_000

// The wall is modeled as a row of upright columns, with one at each end.
pub const column_spacing = 100
pub const column_count = wall_width / column_spacing + 1

pub type Year = Int where first_year <= it <= last_year

// A distance from the wall's left end.
pub type Along = Int where 0 <= it <= wall_width

// A height above the bottom of the drawing.
pub type Height = Int where 0 <= it <= wall_height

pub data Point { x: Along, height: Height }

// The heights from `bottom` up to `top`, in one column.
pub data Band { bottom: Int, top: Int }

// Returns the point of the wall that's nearest to a place which may be outside it.
pub fn Point.nearest(x: Int, height: Int) -> Point {
  Point { x: x.clamp(0, wall_width), height: height.clamp(0, wall_height) }
}

// Returns the index of the column that's nearest to this point.
pub fn Point.column(self) -> Size {
  claim result < column_count
  claim (result * column_spacing - @x).abs() <= column_spacing / 2

  (@x + column_spacing / 2) / column_spacing
}

// Returns the nearest year in which a step begins, or the timeline ends.
pub fn nearest_step(year: Int) -> Year {
  claim result % step_years == 0
  claim if first_year <= year <= last_year { (result - year).abs() <= step_years / 2 }

  (year.clamp(first_year, last_year) + step_years / 2) / step_years * step_years
}

expect [0, 702, 703, 1698, 9999].map(year => nearest_step(year)) == [700, 700, 705, 1700, 1700]
expect [49, 50, 24_000].map(x => Point.nearest(x, 0).column()) == [0, 1, 240]
