// Explains each problem in an excavator's words.
import ./names { label, soil }
import ../rules/layers { Layer }
import ../rules/legends { Legend }
import ../rules/section { Section }
import ../rules/verdict { Problem }

pub fn headline(problem: Problem, legend: Legend) -> Text {
  match problem {
    :sealed_early(find, _, seal) => "{label(find.layer, legend)} is sealed {(find.made - seal.year).with_noun("year", "years")} too soon"
    :uncovered(find, _, _) => "{find.name} is left uncovered"
    :adrift(find) => "{find.name} has no layer to lie in"
    :missing(layer) => "{label(layer, legend)} is missing"
    :reversed(pair) => "{label(pair.upper, legend)} is under {soil(pair.lower, legend)}"
    :other_face(contact, _) => "{label(contact.upper, legend)} lies on the wrong kind of face"
    :apart(pair) => "{label(pair.upper, legend)} never meets {soil(pair.lower, legend)}"
    :unrecorded(contact) => "{label(contact.upper, legend)} has a contact that nobody found"
  }
}

pub fn explanation(problem: Problem, story: Section, legend: Legend) -> Text {
  match problem {
    :sealed_early(find, _, seal) => "{find.name}, found inside it, can’t have been made before {find.made}. This story covers that soil in {seal.year}."
    :uncovered(_, _, cover) => "On the wall, {soil(cover, legend)} lies above it. This story ends with no other layer over its soil."
    :adrift(find) => "It was found in {soil(find.layer, legend)}, {names.meters(find.at.x)} along the wall. This story leaves none there."
    :missing(layer) => why_missing(layer, story)
    :reversed(pair) => "On the wall, {soil(pair.upper, legend)} lies on top. This story has the two the other way up."
    :other_face(contact, face) => "On the wall, {names.contact(contact, legend)}. In this story that face is {names.condition(face)}."
    :apart(pair) =>
      "On the wall, it lies directly on {soil(pair.lower, legend)}. In this story they don’t touch."
    :unrecorded(contact) =>
      "In this story, {names.contact(contact, legend)}. The wall shows that nowhere."
  }
}

fn why_missing(layer: Layer, story: Section) -> Text {
  if story.columns.any(column => column.losses.any(loss => loss.layer == layer)) {
    "This story lays it, but then cuts all of it away."
  } else if story.clips.any(clip => clip.work.layer() == layer) {
    "Its clip lays nothing, because the ground is already above its line."
  } else {
    "The wall has this layer, but no clip lays it."
  }
}
