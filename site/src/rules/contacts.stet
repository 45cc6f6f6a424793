// Where one layer lies directly on another, and whether a story agrees with a recorded contact.
import ./column { Face, Patch }
import ./layers { Layer }
import ./section { Section }

// `upper` lies directly on `lower`, whose top has this face.
pub data Contact { upper: Layer, lower: Layer, face: Face }

// Two layers in the order of a contact, whatever the face between them.
pub data Pair { upper: Layer, lower: Layer }

// A contact as it's seen in one column.
pub data Touch { column: Size, upper: Patch, lower: Patch }

// How a story compares with one recorded contact.
pub type Fit = agrees | reversed | other_face(Face) | apart

pub fn Touch.contact(self) -> Contact {
  Contact { upper: @upper.layer, lower: @lower.layer, face: @lower.face }
}

pub fn Contact.pair(self) -> Pair { Pair { upper: @upper, lower: @lower } }

pub fn Contact.joins(self, upper: Layer, lower: Layer) -> Bool {
  @upper == upper and @lower == lower
}

// Somewhere in the section, a patch of one layer is the next above a patch of another.
pub spec fn shows(section: Section, contact: Contact) -> Bool {
  contact.upper != contact.lower and any column in section.columns {
    any i in 1..column.patches.size {
      column.patches[i].layer == contact.upper
        and column.patches[i - 1].layer == contact.lower
        and column.patches[i - 1].face == contact.face
    }
  }
}

// Lists every meeting of two layers, from left to right and then from the bottom up.
pub fn touches_in(section: Section) -> List<Touch> {
  claim every touch in result { shows(section, touch.contact()) }
  claim every contact: Contact {
    if shows(section, contact) {
      any touch in result { touch.contact() == contact }
    }
  }

  var touches = List<Touch>()
  for index, column in section.columns {
    for i in 1..column.patches.size {
      (upper, lower) = (column.patches[i], column.patches[i - 1])
      if upper.layer != lower.layer { touches.push(Touch { column: index, upper, lower }) }
    }
  }

  touches
}

// The length of wall along which each contact can be seen.
pub fn lengths(touches: [Touch]) -> Map<Contact, Int> {
  var found = Map<Contact, Int>()
  for touch in touches {
    found.get_or_insert(touch.contact(), 0) += section.column_width(touch.column)
  }

  found
}

// A contact agrees if the story has it somewhere, and nowhere has the two layers the other way up.
pub fn Contact.fit(self, touches: [Touch]) -> Fit {
  spec is_reversed = any touch in touches {
    touch.upper.layer == @lower and touch.lower.layer == @upper
  }

  claim (result is :reversed) == is_reversed
  claim (result is :agrees)
    == (not is_reversed and any touch in touches { touch.contact() == self })

  if touches.any(touch => touch.contact().joins(@lower, @upper)) { return :reversed }
  if touches.any(touch => touch.contact() == self) { return :agrees }
  other = touches.first_where(touch => touch.contact().joins(@upper, @lower)) else return :apart
  :other_face(other.lower.face)
}
