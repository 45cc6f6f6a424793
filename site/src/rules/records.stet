// What the excavators found, and the one account of each contact's length and standing.
import ./column { Column }
import ./contacts { Contact, Pair, Touch }
import ./finds { Find }
import ./lists { without_repeats }

// The excavators' own word on a contact, whatever its length.
pub data Mark { contact: Contact, is_doubtful: Bool }

// A story must have a firm contact, and may have a doubtful one or not. A side is a contact that
// the measured lines have and no column does, so it has no length, and is always doubtful.
pub data RecordedContact { contact: Contact, length: Int?, is_firm: Bool }

// The contacts go from the top of the wall down, as they'd be met in digging, and then come the
// sides. `firm_touches` are the places where the wall has the firm ones.
pub type Record {
  pub readonly wall: List<Column>,
  pub readonly contacts: List<RecordedContact>,
  pub readonly firm_touches: List<Touch>,
  pub readonly finds: List<Find>,
}
  // Every contact of the wall is listed, and none is listed twice.
  claim every contact: Contact {
    not contacts.shows(@wall, contact) or any listed in @contacts { listed.contact == contact }
  }
  claim every j, later in @contacts {
    every i in 0..j { @contacts[i].contact != later.contact }
  }
  // Each has its length on the wall. Any other is a doubtful one between two layers.
  claim every listed in @contacts {
    if contacts.shows(@wall, listed.contact) {
      listed.length == contacts.length_in(@wall, listed.contact)
    } else {
      listed.length is none and not listed.is_firm and listed.contact.lower is not none
    }
  }
  // Each firm one has a place on the wall, where it can be pointed out.
  claim every listed in @contacts {
    not listed.is_firm or any touch in @firm_touches { touch.contact() == listed.contact }
  }
  // The touches cover each firm contact's whole length, and nothing else.
  claim every contact: Contact {
    is_doubtful = any listed in @contacts { listed.contact == contact and not listed.is_firm }
    contacts.length_among(@firm_touches, contact)
      == if is_doubtful { 0 } else { contacts.length_in(@wall, contact) }
  }
  // No find is past the wall's end.
  claim every find in @finds { find.at.column() < @wall.size }

// A contact that has no mark is firm if it's `firm_from` long or more. Any of `sides` that a column
// has too is listed as the columns have it.
pub fn Record.new(
  take wall: List<Column>,
  take finds: List<Find>,
  marks: [Mark] = [],
  firm_from: Int = 0,
  sides: [Contact] = [],
) -> Record {
  require finds.all(find => find.at.column() < wall.size)
  require sides.all(contact => contact.lower is not none)
  claim result.wall == wall and result.finds == finds
  claim every contact: Contact {
    result.has(contact) == (contacts.shows(wall, contact) or sides.has(contact))
  }

  claim every listed in result.contacts {
    if listed.length is some(length) {
      listed.is_firm == not (mark_on(listed.contact, marks) else (length < firm_from))
    }
  }

  // A map keeps the order in which its keys came, so this has the newest contacts first.
  touches = contacts.touches_in(wall)
  lengths = contacts.lengths(
    touches.sorted_by(touch => (-touch.upper.laid.year, -(touch.lower?.laid.year else 0)))
  )

  doubtful =
    lengths.keys().filter(contact => mark_on(contact, marks) else (lengths[contact] < firm_from))
  in_columns = lengths.keys().map(contact => RecordedContact {
    contact,
    length: lengths[contact],
    is_firm: not doubtful.has(contact),
  })

  between_columns = without_repeats(sides.filter(contact => not lengths.has(contact)))
    .map(contact => RecordedContact { contact, length: none, is_firm: false })
  firm_touches = touches.filter(touch => not doubtful.has(touch.contact()))

  // These steps lead from the lists above to the claims on a Record.
  prove every contact: Contact {
    contacts.length_among(firm_touches, contact)
      == if doubtful.has(contact) { 0 } else { contacts.length_in(wall, contact) }
  }

  prove every contact: Contact { lengths.has(contact) == contacts.shows(wall, contact) }
  prove every contact in lengths.keys() { lengths[contact] == contacts.length_in(wall, contact) }
  prove every listed in in_columns {
    any touch in touches { touch.contact() == listed.contact }
  }

  prove every contact in doubtful {
    any listed in in_columns { listed.contact == contact and not listed.is_firm }
  }

  prove every listed in between_columns { contacts.length_in(wall, listed.contact) == 0 }
  prove every listed in in_columns {
    listed.is_firm
      == not (mark_on(listed.contact, marks) else (lengths[listed.contact] < firm_from))
  }

  Record { wall, contacts: in_columns + between_columns, firm_touches, finds }
}

// Whether a contact is marked as doubtful, or none if it has no mark.
pub fn mark_on(contact: Contact, marks: [Mark]) -> Bool? {
  marks.first_where(mark => mark.contact == contact)?.is_doubtful
}

// The same record, with more finds after its own.
pub fn Record.with_finds(self, more: [Find]) -> Record {
  require more.all(find => find.at.column() < @wall.size)
  claim result.wall == @wall and result.contacts == @contacts and result.finds == @finds + more

  Record { ..self, finds: @finds + more }
}

// The excavators found this contact, in a column or between two.
pub spec fn Record.has(self, contact: Contact) -> Bool {
  any listed in @contacts { listed.contact == contact }
}

pub spec fn Record.doubts(self, contact: Contact) -> Bool {
  any listed in @contacts { listed.contact == contact and not listed.is_firm }
}

pub fn Record.firm_contacts(self) -> List<Contact> {
  claim every contact: Contact {
    result.has(contact) == (contacts.shows(@wall, contact) and not @doubts(contact))
  }

  @contacts.filter(listed => listed.is_firm).map(listed => listed.contact)
}

pub fn Record.touches_of(self, contact: Contact) -> List<Touch> {
  @firm_touches.filter(touch => touch.contact() == contact)
}

pub fn Record.touches_between(self, pair: Pair) -> List<Touch> {
  @firm_touches.filter(touch => touch.contact().pair() == pair)
}
