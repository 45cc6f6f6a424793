// A wall is a row of columns, whether a story built it or the excavators found it. It starts at 0,
// and is as long as its bedrock.
import ./column { Column, Patch }
import ./measures { Height, Point, column_count, column_spacing }

// The height of the rock in each column.
pub type Bedrock = List<Height> where 2 <= it.size <= column_count

// How far it is from a wall's first column to its last.
pub fn length_of(wall: [Column]) -> Int { (wall.size - 1) * column_spacing }

// How much of the wall's length a column stands for. Those at the ends have only one side.
pub fn column_width(index: Int, wall: [Column]) -> Int {
  claim result == if index == 0 or index == wall.size - 1 { 50 } else { 100 }

  if index == 0 or index == wall.size - 1 { column_spacing / 2 } else { column_spacing }
}

// Returns the soil at this point, or none in the rock, in the air or past the wall's end.
pub fn soil_at(point: Point, wall: [Column]) -> Patch? {
  claim if result is some(patch) {
    point.x <= (wall.size - 1) * 100
      and wall[point.column()].patches.has(patch)
      and patch.bottom <= point.height < patch.top
  }

  if point.x > length_of(wall) { return none }
  wall[point.column()].patch_at(point.height)
}

pub fn bedrock_of(wall: [Column]) -> Bedrock {
  claim result.size == wall.size and every index, column in wall { result[index] == column.rock }

  wall.map(column => column.rock)
}
