// Where one layer lies directly on another, and whether a story agrees with a recorded contact.
import ./column { Face, Patch }
import ./layers { Layer }
import ./lists { without_repeats }
import ./section { Section, column_width }

// `upper` lies directly on `lower`, whose top has this face.
pub data Contact { upper: Layer, lower: Layer, face: Face }

// Two layers in the order of a contact, whatever the face between them.
pub data Pair { upper: Layer, lower: Layer }

// A contact as it's seen in one column.
pub data Touch { column: Size, upper: Patch, lower: Patch }

// How a story compares with one recorded contact.
pub type Fit = agrees | reversed | other_face(Face) | apart

pub fn Touch.contact(self) -> Contact {
  Contact { upper: @upper.layer, lower: @lower.layer, face: @lower.face }
}

pub fn Contact.pair(self) -> Pair { Pair { upper: @upper, lower: @lower } }

pub fn Contact.joins(self, upper: Layer, lower: Layer) -> Bool {
  @upper == upper and @lower == lower
}

// Somewhere in the section, a patch of one layer is the next above a patch of another.
pub spec fn shows(section: Section, contact: Contact) -> Bool {
  contact.upper != contact.lower and any column in section.columns {
    any i in 1..column.patches.size {
      column.patches[i].layer == contact.upper
        and column.patches[i - 1].layer == contact.lower
        and column.patches[i - 1].face == contact.face
    }
  }
}

// The two layers of a contact lie the other way up somewhere in the section, with any face.
pub spec fn shows_reversed(section: Section, contact: Contact) -> Bool {
  any face: Face {
    shows(section, Contact { upper: contact.lower, lower: contact.upper, face })
  }
}

// How long a contact is in a section. All its stretches count, even one that's above another.
pub spec fn length_in(section: Section, contact: Contact) -> Int {
  length_in_first(section.columns.size, section, contact)
}

spec fn length_in_first(columns: Int, section: Section, contact: Contact) -> Int {
  if not (0 < columns <= section.columns.size) { return 0 }
  patches = section.columns[columns - 1].patches
  length_in_first(columns - 1, section, contact)
    + length_up_to(patches.size, patches, columns - 1, contact)
}

spec fn length_up_to(count: Int, patches: [Patch], column: Size, contact: Contact) -> Int {
  if not (1 < count <= patches.size) { return 0 }
  (upper, lower) = (patches[count - 1], patches[count - 2])
  is_here = upper.layer != lower.layer
    and contact == Contact { upper: upper.layer, lower: lower.layer, face: lower.face }
  length_up_to(count - 1, patches, column, contact) + if is_here { column_width(column) } else { 0 }
}

// How much of the bedrock has this layer directly on it, in the section's first so many columns.
pub spec fn length_on_rock(columns: Int, section: Section, layer: Layer) -> Int {
  if not (0 < columns <= section.columns.size) { return 0 }
  is_lowest = section.columns[columns - 1].patches.first()?.layer == layer
  length_on_rock(columns - 1, section, layer)
    + if is_lowest { column_width(columns - 1) } else { 0 }
}

pub spec fn length_among(touches: [Touch], contact: Contact) -> Int {
  touches.sum(touch => if touch.contact() == contact { column_width(touch.column) } else { 0 })
}

// Lists every meeting of two layers, from left to right and then from the bottom up.
pub fn touches_in(section: Section) -> List<Touch> {
  claim every touch in result { shows(section, touch.contact()) }
  claim every contact: Contact {
    if shows(section, contact) {
      any touch in result { touch.contact() == contact }
    }
  }

  claim every contact: Contact { length_among(result, contact) == length_in(section, contact) }

  var touches = List<Touch>()
  for index, column in section.columns {
    invariant every contact: Contact {
      length_among(touches, contact) == length_in_first(index, section, contact)
    }

    for i in 1..column.patches.size {
      invariant every contact: Contact {
        length_among(touches, contact)
          == length_in_first(index, section, contact)
            + length_up_to(i, column.patches, index, contact)
      }

      (upper, lower) = (column.patches[i], column.patches[i - 1])
      if upper.layer != lower.layer { touches.push(Touch { column: index, upper, lower }) }
    }
  }

  touches
}

// The length of each contact, with all its stretches added up.
pub fn lengths(touches: [Touch]) -> Map<Contact, Int> {
  claim every contact: Contact {
    (result.get(contact) else 0) == length_among(touches, contact)
  }

  claim every contact, _ in result {
    any touch in touches { touch.contact() == contact }
  }

  var found = Map<Contact, Int>()
  for at, touch in touches {
    invariant every contact: Contact {
      (found.get(contact) else 0) == length_among(touches[..at], contact)
    }

    found.get_or_insert(touch.contact(), 0) += column_width(touch.column)
  }

  found
}

// A contact agrees if the story has it somewhere, and nowhere has the two layers the other way up.
// `touches` are the story's, and `on_wall` are the record's.
pub fn Contact.fit(self, touches: [Touch], on_wall: [Touch]) -> Fit {
  spec is_reversed = any touch in touches {
    touch.upper.layer == @lower and touch.lower.layer == @upper
  }

  claim (result is :reversed) == is_reversed
  claim (result is :agrees)
    == (not is_reversed and any touch in touches { touch.contact() == self })

  claim if result is :other_face(face) {
    face != @face and any touch in touches { touch.contact() == Contact { ..self, face } }
  }

  claim if result is :apart {
    every touch in touches { touch.upper.layer != @upper or touch.lower.layer != @lower }
  }

  if touches.any(touch => touch.contact().joins(@lower, @upper)) { return :reversed }
  if touches.any(touch => touch.contact() == self) { return :agrees }

  // The two layers may meet elsewhere too, with a face that's right for that place.
  meetings = touches.filter(touch => touch.contact().joins(@upper, @lower))
  columns = Set.of(on_wall.filter(touch => touch.contact() == self).map(touch => touch.column))
  in_place = meetings.filter(touch => columns.has(touch.column))
  :other_face(commonest_face(in_place) else commonest_face(meetings) else return :apart)
}

fn commonest_face(touches: [Touch]) -> Face? {
  claim (result is none) == touches.is_empty()
  claim if result is some(face) {
    any touch in touches { touch.lower.face == face }
  }

  faces = touches.map(touch => touch.lower.face)
  without_repeats(faces).max_by(face => faces.count(other => other == face))
}
