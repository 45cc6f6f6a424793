// Decides whether a find lies in its own layer, and if it doesn't, why.
import ./column { Column }
import ./finds { Find }
import ./layers { Layer }
import ./measures { Point }
import ./survey { Survey }
import ./walls

// What a find's place is held against. An invented trench has only its wall, and a measured one has
// its lines too.
pub type Site = invented(List<Column>) | measured(read Survey)

pub type Misplacement =
  // `there` is the layer that the nearest column has at the find's height, if it has soil there.
  | outside(there: Layer?)
  // The measured lines have the layer at the find's place, but its nearest column has none of it.
  | near_end

// Returns none if the find lies in its layer. Either its nearest column has that layer at its
// height, or the lines do at its own place, and the column has some of the layer to judge it by.
pub fn Site.misplacement(self, find: Find) -> Misplacement? {
  spec wall = @wall()
  spec in_column = walls.soil_at(find.at, wall)?.layer
  claim (result is none)
    == (in_column == find.layer or (@lines_hold(find) and find.has_soil_on(wall)))
  claim if result is some(why) {
    why == if @lines_hold(find) { :near_end } else { :outside(in_column) }
  }

  nearest = @column_near(find.at) else return :outside(none)
  there = nearest.patch_at(find.at.height)?.layer
  if there == find.layer { return none }
  if not @lines_hold(find) { return :outside(there) }
  if nearest.patches.any(patch => patch.layer == find.layer) { none } else { :near_end }
}

spec fn Site.wall(self) -> List<Column> {
  match self {
    :invented(wall) => wall
    :measured(survey) => survey.wall()
  }
}

fn Site.column_near(self, point: Point) -> Column? {
  match self {
    :invented(wall) => if point.x > walls.length_of(wall) { none } else { wall[point.column()] }
    :measured(survey) => survey.column_near(point)
  }
}

fn Site.lines_hold(self, find: Find) -> Bool {
  self is :measured(survey) and survey.lines_hold(find)
}
