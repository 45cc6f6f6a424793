// Says what's at one point of the wall.
import ./names
import ../drawing/frame { Scale }
import ../rules/column { Patch }
import ../rules/finds { Find }
import ../rules/layers { Layer }
import ../rules/legends { Legend }
import ../rules/measures { Point }
import ../rules/section { Section }

pub data Reading { title: Text, detail: Text }

// Returns the find whose mark covers this point, if any does.
pub fn find_near(point: Point, finds: [Find], scale: Scale) -> Find? {
  reach = scale.along(12.5)
  finds.last_where(
    find => (find.at.x - point.x).abs() <= reach and (find.at.height - point.height).abs() <= 160
  )
}

pub fn of_find(find: Find, legend: Legend) -> Reading {
  Reading {
    title: find.name,
    detail: "Found in {names.soil(find.layer, legend)}. Made in {find.made} or later.",
  }
}

pub fn of_patch(patch: Patch, section: Section, legend: Legend) -> Reading {
  fate = if patch.sealed is some(seal) { "sealed in {seal.year}" } else { "is still open" }
  Reading {
    title: names.title(section.clips[patch.laid.clip], legend),
    detail: "This soil was laid in {patch.laid.year}, and {fate}.",
  }
}

pub fn of_place(place: Point, layer: Layer, legend: Legend) -> Reading {
  Reading {
    title: names.label(layer, legend),
    detail: "{names.meters(place.x)} along, and {names.meters(place.height)} up.",
  }
}
