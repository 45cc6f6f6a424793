// A line that was measured along a wall, as the top of a layer or of the bedrock.
import json { Json }
import ./column { Face }
import ./measures { Along, Height }

pub const max_rows = 250

// A wall is at least this long.
pub const least_length = 2000

pub data Row { x: Along, height: Height, face: Face = :intact }

// A trench may have thousands, and the browser's storage is small.
pub Row is Json { omits_defaults = true }

pub type Profile = List<Row> where 2 <= it.size <= max_rows and is_rising(it)

// Its last row ends the wall.
pub type RockProfile = Profile
  where it[0].x == 0 and it[it.size - 1].x >= least_length and it.all(row => row.face is :intact)

fn is_rising(rows: [Row]) -> Bool {
  claim result == every i in 1..rows.size { rows[i - 1].x < rows[i].x }

  for i in 1..rows.size {
    if rows[i - 1].x >= rows[i].x { return false }
  }

  true
}

// The line's height and face at `x`, or none if it doesn't reach there.
pub fn row_at(x: Along, line: Profile) -> Row? {
  claim (result is not none) == (line[0].x <= x <= line[line.size - 1].x)
  claim every row in line { row.x != x or result == row }

  // Between two rows, it has the first one's face, and is straight to the nearest millimeter.
  claim every i in 1..line.size {
    spec (before, after) = (line[i - 1], line[i])
    spec run = after.x - before.x
    spec rise = (after.height - before.height) * (x - before.x)
    not (before.x < x < after.x)
      or (result is some(row)
        and row.face == before.face
        and ((row.height - before.height) * run - rise).abs() * 2 <= run)
  }

  next = line.partition_point(row => row.x <= x)
  if next == 0 { return none }
  before = line[next - 1]
  if before.x == x { return before }
  after = try line.get(next)
  run = after.x - before.x
  height = (before.height * (after.x - x) + after.height * (x - before.x) + run / 2) / run
  Row { x, height, face: before.face }
}
