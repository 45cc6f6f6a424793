// Finds room inside each layer of the recorded wall for its name.
import ./frame
import ../rules/column { Column }
import ../rules/finds { Find }
import ../rules/layers { Layer }
import ../rules/legends { Legend }
import ../rules/measures { Band, Point, column_spacing }
import ../rules/records { Record }

// How far a name reaches to each side of its middle, in the picture's units: at least, and for each
// of its characters.
const least_reach = 60.0
const reach_per_char = 4.25

// Two names that are less than this far above one another would run together.
const line_height = 210

// A layer this deep has all the room that a name needs.
const deep_enough = 450

// How far a find's mark reaches above the find.
const find_radius = 120

pub data Label { key layer: Layer, at: Point, reach: Int }

// A name may stick out of a layer that's too narrow or too steep for it. If even that would hide
// another name, the layer goes without, and pointing at it still tells.
pub fn labels_for(layers: [Layer], record: Record, legend: Legend) -> List<Label> {
  scale = frame.scale_for(record.wall)
  var labels = List<Label>()
  for layer in layers {
    units = max(least_reach, F64(legend.entry(layer).name.char_count()) * reach_per_char)
    reach = scale.along(units).ceil_div(column_spacing)
    label = label_for(layer, reach, reach, record, labels)
      else label_for(layer, reach, 0, record, labels)
      else continue
    labels.push(label)
  }

  labels
}

// Takes the roomiest place, and of those that have enough room, the one that's nearest the layer's
// finds without covering any. The name reaches so many columns each way, and `inside` of those have
// to be in the layer.
fn label_for(layer: Layer, reach: Int, inside: Int, record: Record, others: [Label]) -> Label? {
  bands = record.wall.map(column => band_of(layer, column))
  finds = record.finds.filter(find => find.layer == layer)
  var best: Label? = none, best_score = (0, 0)

  // The ranging rod stands at the left.
  for middle in reach + min(reach, bands.size / 20)..bands.size - reach {
    var room = shared_band(bands[middle - inside..=middle + inside]) else continue
    for find in finds {
      if distance(find, middle) < reach * 3 / 2 {
        room.bottom = max(room.bottom, find.at.height + find_radius)
      }
    }

    if room.bottom >= room.top { continue }
    clearance = finds.map(find => distance(find, middle)).min() else 0
    depth = min(room.top - room.bottom, deep_enough)
    if (depth, -clearance) <= best_score { continue }
    at = Point.nearest(middle * column_spacing, (room.bottom + room.top) / 2)
    label = Label { layer, at, reach }
    if others.any(other => label.touches(other)) { continue }
    (best, best_score) = (label, (depth, -clearance))
  }

  best
}

fn Label.touches(self, other: Label) -> Bool {
  (@at.column() - other.at.column()).abs() < @reach + other.reach
    and (@at.height - other.at.height).abs() < line_height
}

fn distance(find: Find, column: Int) -> Int { (find.at.column() - column).abs() }

fn band_of(layer: Layer, column: Column) -> Band? {
  lowest = try column.patches.first_where(patch => patch.layer == layer)
  highest = try column.patches.last_where(patch => patch.layer == layer)
  Band { bottom: lowest.bottom, top: highest.top }
}

fn shared_band(bands: [Band?]) -> Band? {
  var shared = Band { bottom: 0, top: measures.wall_height }
  for band in bands {
    Band { bottom, top } = try band
    shared = Band { bottom: max(shared.bottom, bottom), top: min(shared.top, top) }
  }

  if shared.bottom < shared.top { shared } else { none }
}
