// Finds room inside each layer of the recorded wall for its name.
import ../rules/column { Column }
import ../rules/finds { Find }
import ../rules/layers { Layer }
import ../rules/likeness { Band }
import ../rules/measures { Point, column_spacing }
import ../rules/verdict { Record }

// A name reaches this many columns to each side of its middle.
const reach = 12

// A layer this deep has all the room that a name needs.
const deep_enough = 450

// How far a find's mark reaches above the find.
const find_radius = 120

pub data Label { key layer: Layer, at: Point }

// Takes the roomiest place, and of those that have enough room, the one that's nearest the layer's
// finds without covering any.
pub fn label_for(layer: Layer, record: Record) -> Label? {
  bands = record.wall.map(column => band_of(layer, column))
  finds = record.finds.filter(find => find.layer == layer)
  var best: Label? = none, best_score = (0, 0)
  for middle in 2 * reach..bands.size - reach {
    var room = shared_band(bands[middle - reach..=middle + reach]) else continue
    for find in finds {
      if distance(find, middle) < reach + 6 {
        room.bottom = max(room.bottom, find.at.height + find_radius)
      }
    }

    if room.bottom >= room.top { continue }
    clearance = finds.map(find => distance(find, middle)).min() else 0
    depth = min(room.top - room.bottom, deep_enough)
    if (depth, -clearance) <= best_score { continue }
    best_score = (depth, -clearance)
    best = Label { layer, at: Point.nearest(middle * column_spacing, (room.bottom + room.top) / 2) }
  }

  best
}

fn distance(find: Find, column: Int) -> Int { (find.at.column() - column).abs() }

fn band_of(layer: Layer, column: Column) -> Band? {
  lowest = try column.patches.first_where(patch => patch.layer == layer)
  highest = try column.patches.last_where(patch => patch.layer == layer)
  Band { bottom: lowest.bottom, top: highest.top }
}

fn shared_band(bands: [Band?]) -> Band? {
  var shared = Band { bottom: 0, top: measures.wall_height }
  for band in bands {
    Band { bottom, top } = try band
    shared = Band { bottom: max(shared.bottom, bottom), top: min(shared.top, top) }
  }

  if shared.bottom < shared.top { shared } else { none }
}
