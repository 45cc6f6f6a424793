// Turns a wall's columns into SVG paths. The space between each two columns is tiled with slabs,
// so the shapes meet with no gap and no overlap.
import ./frame { Scale }
import ../rules/column { Column, Patch }
import ../rules/layers { Layer }

// A faint line marks where the ground stood after each period of this many years.
const lamina_years = 20

// The soil of one clip. `edges` traces its top and bottom.
pub data Bed { key clip: Size, layer: Layer, area: Text = "", edges: Text = "" }

pub data Strata { beds: List<Bed>, laminae: Text }

// A height in each of two neighboring columns.
data Level { left: Int, right: Int }

data Slab { clip: Size, layer: Layer, bottom: Level, top: Level, laminae: List<Level> = [] }

pub fn strata_of(wall: [Column]) -> Strata {
  scale = frame.scale_for(wall)
  var beds = Map<Size, Bed>(), laminae = ""
  for index in 1..wall.size {
    for slab in slabs_between(wall[index - 1], wall[index]) {
      edit bed = beds.get_or_insert(slab.clip, Bed { clip: slab.clip, layer: slab.layer })
      (top, bottom) = (stroke(index, slab.top, scale), stroke(index, slab.bottom, scale))
      bed.area.add(
        "{top} {scale.corner(index, slab.bottom.right)} {scale.corner(index - 1, slab.bottom.left)}Z"
      )
      bed.edges.add("{top}{bottom}")
      for lamina in slab.laminae { laminae.add(stroke(index, lamina, scale)) }
    }
  }

  Strata { beds: beds.values(), laminae }
}

fn stroke(right_column: Int, level: Level, scale: Scale) -> Text {
  "M{scale.corner(right_column - 1, level.left)} {scale.corner(right_column, level.right)}"
}

// Walks up both columns in the order in which their soil was laid. Soil that only one of them has
// makes a wedge.
fn slabs_between(left: Column, right: Column) -> List<Slab> {
  var slabs = List<Slab>(), i = 0, j = 0, period = 0
  var level = Level { left: left.rock, right: right.rock }
  while older(left.patches.get(i), right.patches.get(j)) is some(patch) {
    if slabs.last()?.clip != patch.laid.clip {
      slabs.push(Slab { clip: patch.laid.clip, layer: patch.layer, bottom: level, top: level })
    } else if patch.laid.year / lamina_years != period {
      slabs[slabs.size - 1].laminae.push(level)
    }

    if left.patches.get(i)?.laid == patch.laid {
      level.left = left.patches[i].top
      i += 1
    }

    if right.patches.get(j)?.laid == patch.laid {
      level.right = right.patches[j].top
      j += 1
    }

    slabs[slabs.size - 1].top = level
    period = patch.laid.year / lamina_years
  }

  slabs
}

fn older(left: read Patch?, right: read Patch?) -> read Patch? {
  one = left else return right
  other = right else return left
  if (one.laid.year, one.laid.clip) <= (other.laid.year, other.laid.clip) { left } else { right }
}

// A line through one height in each column, which breaks where a column has none.
pub fn skyline(heights: [Int?], scale: Scale) -> Text {
  var path = "", is_drawing = false
  for index, height in heights {
    if height is some(up) {
      path.add("{if is_drawing { " " } else { "M" }}{scale.corner(index, up)}")
    }

    is_drawing = height is not none
  }

  path
}

pub fn bedrock_path(wall: [Column]) -> Text {
  "{skyline(wall.map(column => some(Int(column.rock))), frame.scale_for(wall))}V{frame.height}H0Z"
}
