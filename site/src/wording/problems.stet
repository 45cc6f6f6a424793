// Explains each problem in an excavator's words.
import ./names { soil }
import ../rules/layers { Layer }
import ../rules/section { Section }
import ../rules/verdict { Problem }

pub fn headline(problem: Problem) -> Text {
  match problem {
    :sealed_early(find, _, seal) =>
      "{find.layer.label} is sealed {(find.made - seal.year).with_noun("year", "years")} too soon"
    :uncovered(find, _, _) => "{find.name} is left uncovered"
    :adrift(find) => "{find.name} has no layer to lie in"
    :missing(layer) => "{layer.label} is missing"
    :reversed(pair) => "{pair.upper.label} is under {soil(pair.lower)}"
    :other_face(contact, _) => "{contact.upper.label} lies on the wrong kind of face"
    :apart(pair) => "{pair.upper.label} never meets {soil(pair.lower)}"
    :unrecorded(contact) => "{contact.upper.label} has a contact that nobody found"
  }
}

pub fn explanation(problem: Problem, story: Section) -> Text {
  match problem {
    :sealed_early(find, _, seal) => "{find.name}, found inside it, can’t have been made before {find.made}. This story covers that soil in {seal.year}."
    :uncovered(_, _, cover) =>
      "On the wall, {soil(cover)} lies above it. This story ends with no other layer over its soil."
    :adrift(find) => "It was found in {soil(find.layer)}, {names.meters(find.at.x)} along the wall. This story leaves none there."
    :missing(layer) => why_missing(layer, story)
    :reversed(pair) =>
      "On the wall, {soil(pair.upper)} lies on top. This story has the two the other way up."
    :other_face(contact, face) =>
      "On the wall, {names.contact(contact)}. In this story that face is {names.condition(face)}."
    :apart(pair) =>
      "On the wall, it lies directly on {soil(pair.lower)}. In this story they don’t touch."
    :unrecorded(contact) => "In this story, {names.contact(contact)}. The wall shows that nowhere."
  }
}

fn why_missing(layer: Layer, story: Section) -> Text {
  if story.columns.any(column => column.losses.any(loss => loss.layer == layer)) {
    "This story lays it, but then cuts all of it away."
  } else if story.clips.any(clip => clip.work.layer() == layer) {
    "Its clip lays nothing, because the ground is already above its line."
  } else {
    "The wall has this layer, but no clip lays it."
  }
}
