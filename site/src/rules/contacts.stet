// Where a layer lies directly on another or on the bedrock, and whether a story agrees with a
// recorded contact.
import ./column { Column, Face, Patch }
import ./layers { Layer }
import ./lists { without_repeats }
import ./measures { Height }
import ./walls { column_width }

// `upper` lies directly on `lower`, whose top has this face. In these three types, a `lower` of
// none is the bedrock. No cut goes into that, so its face is always intact.
pub data Contact { upper: Layer, lower: Layer?, face: Face }

// Two layers in the order of a contact, whatever the face between them.
pub data Pair { upper: Layer, lower: Layer? }

// A contact as it's seen in one column, which stands for `width` of the wall.
pub data Touch { column: Size, width: Int, upper: Patch, lower: Patch? }

// How a story compares with one recorded contact.
pub type Fit = agrees | reversed | other_face(Face) | apart

pub fn Touch.contact(self) -> Contact {
  Contact { upper: @upper.layer, lower: @lower?.layer, face: @lower?.face else :intact }
}

pub fn Touch.height(self) -> Height { @upper.bottom }

pub fn Contact.pair(self) -> Pair { Pair { upper: @upper, lower: @lower } }

// The lower layer comes first. The bedrock isn't a layer.
pub fn Pair.layers(self) -> List<Layer> {
  if @lower is some(lower) { [lower, @upper] } else { [@upper] }
}

pub fn Contact.joins(self, upper: Layer?, lower: Layer?) -> Bool {
  @upper == upper and @lower == lower
}

// What one of a column's patches lies on. The first is on the bedrock.
spec fn footing(patches: [Patch], i: Int) -> Contact {
  require 0 <= i < patches.size

  if i == 0 {
    return Contact { upper: patches[0].layer, lower: none, face: :intact }
  }

  Contact { upper: patches[i].layer, lower: patches[i - 1].layer, face: patches[i - 1].face }
}

// Somewhere in the wall, a patch of one layer is the next above another layer or the bedrock.
pub spec fn shows(wall: [Column], contact: Contact) -> Bool {
  contact.upper != contact.lower and any column in wall {
    any i in 0..column.patches.size { footing(column.patches, i) == contact }
  }
}

// The two layers of a contact lie the other way up somewhere in the wall, with any face.
pub spec fn shows_reversed(wall: [Column], contact: Contact) -> Bool {
  contact.lower is some(lower) and any face: Face {
    shows(wall, Contact { upper: lower, lower: contact.upper, face })
  }
}

// How long a contact is in a wall. All its stretches count, even one that's above another.
pub spec fn length_in(wall: [Column], contact: Contact) -> Int {
  length_in_first(wall.size, wall, contact)
}

spec fn length_in_first(columns: Int, wall: [Column], contact: Contact) -> Int {
  if not (0 < columns <= wall.size) { return 0 }
  patches = wall[columns - 1].patches
  length_in_first(columns - 1, wall, contact)
    + length_up_to(patches.size, patches, column_width(columns - 1, wall), contact)
}

spec fn length_up_to(count: Int, patches: [Patch], width: Int, contact: Contact) -> Int {
  if not (0 < count <= patches.size) { return 0 }
  is_here = contact.upper != contact.lower and footing(patches, count - 1) == contact
  length_up_to(count - 1, patches, width, contact) + if is_here { width } else { 0 }
}

// How much of the bedrock has this layer directly on it, in the wall's first so many columns.
pub spec fn length_on_rock(columns: Int, wall: [Column], layer: Layer) -> Int {
  if not (0 < columns <= wall.size) { return 0 }
  is_lowest = wall[columns - 1].patches.first()?.layer == layer
  length_on_rock(columns - 1, wall, layer)
    + if is_lowest { column_width(columns - 1, wall) } else { 0 }
}

// However a layer came to lie on the bedrock, all of that stretch is one contact.
pub proof fn rock_is_a_contact(columns: Int, wall: [Column], layer: Layer) {
  claim length_on_rock(columns, wall, layer)
    == length_in_first(columns, wall, Contact { upper: layer, lower: none, face: :intact })

  if not (0 < columns <= wall.size) { return }
  rock_is_a_contact(columns - 1, wall, layer)
  patches = wall[columns - 1].patches
  only_the_lowest_is_on_rock(patches.size, patches, column_width(columns - 1, wall), layer)
}

proof fn only_the_lowest_is_on_rock(count: Int, patches: [Patch], width: Int, layer: Layer) {
  require 0 <= count <= patches.size
  claim length_up_to(count, patches, width, Contact { upper: layer, lower: none, face: :intact })
    == if count > 0 and patches[0].layer == layer { width } else { 0 }

  if count > 0 { only_the_lowest_is_on_rock(count - 1, patches, width, layer) }
}

pub spec fn length_among(touches: [Touch], contact: Contact) -> Int {
  touches.sum(touch => if touch.contact() == contact { touch.width } else { 0 })
}

// Lists every contact in every column, from left to right and then from the bottom up.
pub fn touches_in(wall: [Column]) -> List<Touch> {
  claim every touch in result { shows(wall, touch.contact()) }
  claim every contact: Contact {
    if shows(wall, contact) {
      any touch in result { touch.contact() == contact }
    }
  }

  claim every contact: Contact { length_among(result, contact) == length_in(wall, contact) }

  var touches = List<Touch>()
  for index, column in wall {
    // The touches so far have the length, and each contact, of the columns and patches so far.
    invariant every contact: Contact {
      length_among(touches, contact) == length_in_first(index, wall, contact)
    }

    invariant every done in 0..index {
      are_listed(wall[done].patches.size, wall[done].patches, touches)
    }

    for i, upper in column.patches {
      invariant every contact: Contact {
        length_among(touches, contact)
          == length_in_first(index, wall, contact)
            + length_up_to(i, column.patches, column_width(index, wall), contact)
      }

      invariant every done in 0..index {
        are_listed(wall[done].patches.size, wall[done].patches, touches)
      }

      invariant are_listed(i, column.patches, touches)

      lower = if i > 0 { some(column.patches[i - 1]) } else { none }
      if upper.layer != lower?.layer {
        touches.push(Touch { column: index, width: column_width(index, wall), upper, lower })
      }
    }
  }

  touches
}

// Each contact that the first `count` patches lie on has a touch.
spec fn are_listed(count: Int, patches: [Patch], touches: [Touch]) -> Bool {
  every i in 0..min(count, patches.size) {
    spec contact = footing(patches, i)
    contact.upper == contact.lower or any touch in touches { touch.contact() == contact }
  }
}

// The length of each contact, with all its stretches added up.
pub fn lengths(touches: [Touch]) -> Map<Contact, Int> {
  claim every contact: Contact {
    (result.get(contact) else 0) == length_among(touches, contact)
  }

  claim every contact, _ in result {
    any touch in touches { touch.contact() == contact }
  }

  claim every touch in touches { result.has(touch.contact()) }

  var found = Map<Contact, Int>()
  for at, touch in touches {
    invariant every contact: Contact {
      (found.get(contact) else 0) == length_among(touches[..at], contact)
    }

    found.get_or_insert(touch.contact(), 0) += touch.width
  }

  found
}

// A contact agrees if the story has it somewhere, and nowhere has the two layers the other way up.
// `touches` are the story's, and `on_wall` are the record's.
pub fn Contact.fit(self, touches: [Touch], on_wall: [Touch]) -> Fit {
  spec is_reversed = any touch in touches {
    touch.upper.layer == @lower and touch.lower?.layer == @upper
  }

  claim (result is :reversed) == is_reversed
  claim (result is :agrees)
    == (not is_reversed and any touch in touches { touch.contact() == self })

  claim if result is :other_face(face) {
    face != @face and any touch in touches { touch.contact() == Contact { ..self, face } }
  }

  claim if result is :apart {
    every touch in touches { touch.upper.layer != @upper or touch.lower?.layer != @lower }
  }

  if touches.any(touch => touch.contact().joins(@lower, @upper)) { return :reversed }
  if touches.any(touch => touch.contact() == self) { return :agrees }

  // The two layers may meet elsewhere too, with a face that's right for that place.
  meetings = touches.filter(touch => touch.contact().joins(@upper, @lower))
  columns = Set.of(on_wall.filter(touch => touch.contact() == self).map(touch => touch.column))
  in_place = meetings.filter(touch => columns.has(touch.column))
  :other_face(commonest_face(in_place) else commonest_face(meetings) else return :apart)
}

fn commonest_face(touches: [Touch]) -> Face? {
  claim (result is none) == touches.is_empty()
  claim if result is some(face) {
    any touch in touches { touch.contact().face == face }
  }

  faces = touches.map(touch => touch.contact().face)
  without_repeats(faces).max_by(face => faces.count(other => other == face))
}
