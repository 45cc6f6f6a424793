// Compares a story's section with the recorded wall, soil for soil.
import ./column { Column, Patch }
import ./measures { Band }

// Where two columns on the same rock have different layers, or only one has any soil.
pub fn differences(ours: Column, theirs: Column) -> List<Band> {
  var bands = List<Band>(), height: Int = ours.rock, i = 0, j = 0
  while i < ours.patches.size or j < theirs.patches.size {
    (our, their) = (ours.patches.get(i), theirs.patches.get(j))
    top = min(top_of(our), top_of(their))
    if our?.layer != their?.layer { add_band(edit bands, Band { bottom: height, top }) }
    if top_of(our) == top { i += 1 }
    if top_of(their) == top { j += 1 }
    height = top
  }

  bands
}

// The air has no top.
fn top_of(patch: read Patch?) -> Int {
  if patch is some(soil) { soil.top } else { Int.max_value() }
}

fn add_band(edit bands: List<Band>, band: Band) {
  if edit bands.last() is some(below) and below.top == band.bottom {
    below.top = band.top
  } else {
    bands.push(band)
  }
}

// How much of the two walls has the same layer in both, as a percentage that's rounded down.
pub fn percent_alike(story: [Column], wall: [Column]) -> Int {
  var different = 0, whole = 0
  for index, column in story {
    found = wall[index]
    whole += max(column.surface(), found.surface()) - column.rock
    different += differences(column, found).sum(band => band.top - band.bottom)
  }

  if whole == 0 { 100 } else { (whole - different) * 100 / whole }
}
