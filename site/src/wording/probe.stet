// Says what's at one point of the wall.
import ./names
import ../rules/column { Patch }
import ../rules/finds { Find }
import ../rules/layers { Layer }
import ../rules/legends { Legend }
import ../rules/measures { Point }
import ../rules/section { Section }

pub data Description { title: Text, detail: Text }

pub fn of_find(find: Find, legend: Legend) -> Description {
  Description {
    title: find.name,
    detail: "Found in {names.soil(find.layer, legend)}. Made in {find.made} or later.",
  }
}

pub fn of_patch(patch: Patch, section: Section, legend: Legend) -> Description {
  fate = if patch.sealed is some(seal) { "sealed in {seal.year}" } else { "is still open" }
  Description {
    title: names.title(section.clips[patch.laid.clip], legend),
    detail: "This soil was laid in {patch.laid.year}, and {fate}.",
  }
}

pub fn of_place(place: Point, layer: Layer, legend: Legend) -> Description {
  Description {
    title: names.label(layer, legend),
    detail: "{names.meters(place.x)} along, and {names.meters(place.height)} up.",
  }
}
