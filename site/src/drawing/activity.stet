// Where to draw the water, the laborers and the rain that show a clip at work.
import unicode
import ../rules/clips { Clip }
import ../rules/measures { Band, Point, column_spacing }
import ../rules/section { Section }

// Water stands this far above the line that its silt will reach.
const freeboard = 180

// A flood runs up to this deep over the ground that it's tearing away.
const flood_depth = 450

// A saved clip doesn't say who cut its channel, so only its name can tell that nobody did.
pub fn is_flood(clip: Clip) -> Bool {
  name = clip.name.lower_ascii()
  words = unicode.split_where(name, char => char is not 'a'..='z')
  clip.work is :channel and words.any(word => word is "flood" | "floods")
}

// A flood pours over all the ground that's still above its line, and thins out at the edges.
pub fn floodwater(flood: Clip, section: Section) -> List<Band?> {
  List.filled_by(section.columns.size, index => {
    ground = section.columns[index].surface()
    depth = min(ground - flood.target(index * column_spacing, section.finish), flood_depth)
    if depth > 0 { some(Band { bottom: ground, top: ground + depth }) } else { none }
  })
}

// The water that a silt clip settles out of. It covers the clip's line, and spreads each way until
// it meets higher ground.
pub fn water_for(silt: Clip, section: Section) -> List<Band?> {
  level = max(silt.line.left.height, silt.line.right.height) + freeboard
  end = section.columns.size - 1
  var first = min(silt.line.left.column(), end), last = min(silt.line.right.column(), end)
  while first > 0 and section.columns[first].surface() < level { first -= 1 }
  while last < end and section.columns[last].surface() < level { last += 1 }

  List.filled_by(section.columns.size, index => {
    ground = section.columns[index].surface()
    if first <= index <= last and ground < level {
      some(Band { bottom: ground, top: level })
    } else {
      none
    }
  })
}

// Up to `count` places on the ground, spread evenly over the stretch where a clip has work left.
pub fn work_places(clip: Clip, section: Section, count: Int) -> List<Point> {
  var places = List<Point>()
  for index, column in section.columns {
    place = Point.nearest(index * column_spacing, column.surface())
    target = max(clip.target(place.x, section.finish), column.rock)
    has_work = if clip.work.is_cut() { place.height > target } else { place.height < target }
    if has_work { places.push(place) }
  }

  shown = min(count, places.size)
  List.filled_by(shown, turn => places[(2 * turn + 1) * places.size / (2 * shown)])
}
