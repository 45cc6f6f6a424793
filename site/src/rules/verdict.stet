// Holds a story's finished section against the excavators' record.
import ./contacts { Contact, Pair, Touch }
import ./column { Act, Column, Face, Patch }
import ./finds { Find }
import ./layers { Layer }
import ./lists { without_repeats }
import ./records { Record }
import ./section { Section }

// The excavators could have missed a contact that's shorter than this.
pub const least_noticed = 1000

// A way in which a story contradicts the record.
pub type Problem =
  | sealed_early(find: Find, host: Patch, seal: Act)
  | uncovered(find: Find, host: Patch, cover: Layer)
  | adrift(Find)
  | missing(Layer)
  | reversed(Pair)
  | other_face(Contact, Face)
  | apart(Pair)
  | unrecorded(Contact)

pub fn problems_with(story: Section, record: Record) -> List<Problem> {
  require story.columns.size == record.wall.size

  // A layer that was sealed before one of its finds could have been made is always reported.
  claim every find in record.finds {
    if find.dating(story, record.wall) is :sealed_early(host, seal) {
      result.has(:sealed_early(find, host, seal))
    }
  }

  // So is a buried find that's left bare, unless the whole layer that should cover it is missing.
  claim every find in record.finds {
    if find.dating(story, record.wall) is :uncovered(host, cover) {
      result.has(:uncovered(find, host, cover)) or result.has(:missing(cover))
    }
  }

  // A story that passes has a place for every find, and has every firm contact the right way up.
  claim if result.is_empty() {
    every find in record.finds { find.dating(story, record.wall) is :possible(_) }
  }

  claim if result.is_empty() {
    every contact in record.firm_contacts() {
      contacts.shows(story.columns, contact) and not contacts.shows_reversed(story.columns, contact)
    }
  }

  // So whatever the wall shows, a story that passes shows too, unless that's in doubt.
  claim if result.is_empty() {
    every contact: Contact {
      not contacts.shows(record.wall, contact)
        or record.doubts(contact)
        or contacts.shows(story.columns, contact)
    }
  }

  // No story passes while it leaves bare a find that the wall shows buried.
  claim if result.is_empty() {
    every find in record.finds {
      not find.is_buried_in(record.wall) or find.is_covered_in(story)
    }
  }

  // No story passes with a meter of a layer on the bedrock, unless the wall has that layer there.
  claim if result.is_empty() {
    every layer: Layer {
      contacts.length_on_rock(story.columns.size, story.columns, layer) < 1000
        or any column in record.wall { column.patches.first()?.layer == layer }
    }
  }

  // A contact that the wall lacks is reported once it's a meter long. No other problem hides such a
  // contact, unless it names that face or has the pair upside down.
  claim every contact: Contact {
    record.has(contact)
      or contacts.length_in(story.columns, contact) < 1000
      or result.has(:unrecorded(contact))
      or result.has(:reversed(contact.pair()))
      or (contact.lower is some(lower)
        and result.has(:reversed(Pair { upper: lower, lower: contact.upper })))
      or any face: Face {
        result.has(:other_face(Contact { ..contact, face }, contact.face))
      }
  }

  // No story is faulted for having a doubtful contact, however long, or for its face there.
  claim every contact: Contact {
    if record.doubts(contact) {
      not result.has(:unrecorded(contact))
        and every face: Face { not result.has(:other_face(contact, face)) }
    }
  }

  // Whatever is reported is so, and a story that fits has nothing reported.
  claim every problem in result { problem.is_true_of(story, record) }
  claim if fits(story, record) { result.is_empty() }

  touches = contacts.touches_in(story.columns)
  of_finds = problems_with_finds(story, record)
  of_contacts = record.firm_contacts()
    .flat_map(contact => problems_with_contact(contact, story, touches, record.firm_touches))

  of_extras = extras(touches, record, of_contacts)

  prove not fits(story, record) or of_extras.is_empty()
  prove not fits(story, record) or of_finds.is_empty()
  prove not fits(story, record) or every contact in record.firm_contacts() {
    contact.fit(touches, record.firm_touches) is :agrees
  }

  prove not fits(story, record) or of_contacts.is_empty()

  prove every find in record.finds {
    if find.dating(story, record.wall) is :sealed_early(host, seal) {
      of_finds.has(:sealed_early(find, host, seal))
    }
  }

  prove every find in record.finds {
    if find.dating(story, record.wall) is :uncovered(host, cover) {
      of_finds.has(:uncovered(find, host, cover)) or of_finds.has(:missing(cover))
    }
  }

  prove every problem in of_contacts { problem.is_true_of(story, record) }
  prove every contact in record.firm_contacts() {
    not of_contacts.is_empty() or contact.fit(touches, record.firm_touches) is :agrees
  }

  prove every layer: Layer {
    contacts.length_on_rock(story.columns.size, story.columns, layer)
      == contacts.length_in(story.columns, Contact { upper: layer, lower: none, face: :intact })
  } by {
    contacts.rock_is_a_contact(story.columns.size, story.columns, layer)
  }

  // A missing layer or a misplaced pair is reported once, however much evidence it spoils.
  spec (first, second, third) = (of_finds, of_contacts, of_extras)
  problems = without_repeats(of_finds + of_contacts + of_extras)
  prove every problem in first { problems.has(problem) }
  prove every problem in second { problems.has(problem) }
  prove every problem in third { problems.has(problem) }

  problems
}

spec fn Problem.is_true_of(self, story: Section, record: Record) -> Bool {
  match self {
    :sealed_early(find, host, seal) =>
      record.finds.has(find) and find.dating(story, record.wall) == :sealed_early(host, seal)
    :uncovered(find, host, cover) => record.finds.has(find)
      and find.dating(story, record.wall) == :uncovered(host, cover)
      and has_soil(story, cover)
    :adrift(find) => record.finds.has(find)
      and find.dating(story, record.wall) is :adrift
      and has_soil(story, find.layer)
    :missing(layer) => not has_soil(story, layer)
      and ((any find in record.finds { find.layer == layer or find.cover_on(record.wall) == layer })
        or any contact in record.firm_contacts() {
          contact.upper == layer or contact.lower == layer
        })
    :reversed(pair) => any contact in record.firm_contacts() {
      contact.pair() == pair and contacts.shows_reversed(story.columns, contact)
    }
    :other_face(contact, face) => record.firm_contacts().has(contact)
      and not contacts.shows(story.columns, contact)
      and contacts.shows(story.columns, Contact { ..contact, face })
    :apart(pair) => any contact in record.firm_contacts() {
      contact.pair() == pair and every face: Face {
        not contacts.shows(story.columns, Contact { ..contact, face })
      }
    }
    :unrecorded(contact) =>
      not record.has(contact) and contacts.length_in(story.columns, contact) >= 1000
  }
}

spec fn has_soil(story: Section, layer: Layer) -> Bool {
  any column in story.columns {
    any patch in column.patches { patch.layer == layer }
  }
}

spec fn fits(story: Section, record: Record) -> Bool {
  are_finds_possible = every find in record.finds {
    find.dating(story, record.wall) is :possible(_)
  }

  are_contacts_right = every contact: Contact {
    if record.doubts(contact) {
      true
    } else if contacts.shows(record.wall, contact) {
      contacts.shows(story.columns, contact) and not contacts.shows_reversed(story.columns, contact)
    } else {
      contacts.length_in(story.columns, contact) < 1000
    }
  }

  are_finds_possible and are_contacts_right
}

fn problems_with_finds(story: Section, record: Record) -> List<Problem> {
  require story.columns.size == record.wall.size
  claim every problem in result { problem.is_true_of(story, record) }
  claim every find in record.finds {
    match find.dating(story, record.wall) {
      :possible(_) => true
      :sealed_early(host, seal) => result.has(:sealed_early(find, host, seal))
      :uncovered(host, cover) =>
        result.has(:uncovered(find, host, cover)) or result.has(:missing(cover))
      :adrift => result.has(:adrift(find)) or result.has(:missing(find.layer))
    }
  }

  claim result.is_empty()
    == every find in record.finds { find.dating(story, record.wall) is :possible(_) }

  record.finds.filter_map(find => problem_with_find(find, story, record.wall))
}

fn problem_with_find(find: Find, story: Section, wall: [Column]) -> Problem? {
  match find.dating(story, wall) {
    :possible(_) => none
    :sealed_early(host, seal) => :sealed_early(find, host, seal)
    :uncovered(host, cover) if story.has_layer(cover) => :uncovered(find, host, cover)
    :uncovered(_, cover) => :missing(cover)
    :adrift if story.has_layer(find.layer) => :adrift(find)
    :adrift => :missing(find.layer)
  }
}

fn problems_with_contact(
  contact: Contact,
  story: Section,
  touches: [Touch],
  on_wall: [Touch],
) -> List<Problem> {
  spec fit = contact.fit(touches, on_wall)
  claim result.is_empty() == (fit is :agrees)
  claim every problem in result {
    match problem {
      :reversed(pair) => pair == contact.pair() and fit is :reversed
      :other_face(same, face) => same == contact and fit == :other_face(face)
      :apart(pair) => pair == contact.pair() and fit is :apart
      :missing(layer) =>
        (layer == contact.upper or layer == contact.lower) and not has_soil(story, layer)
      :sealed_early(_, _, _) | :uncovered(_, _, _) | :adrift(_) | :unrecorded(_) => false
    }
  }

  match contact.fit(touches, on_wall) {
    :agrees => []
    :reversed => [:reversed(contact.pair())]
    :other_face(face) => [:other_face(contact, face)]
    :apart => {
      absent = contact.pair().layers().filter(layer => not story.has_layer(layer))
      if absent.is_empty() {
        [:apart(contact.pair())]
      } else {
        absent.map(layer => Problem.missing(layer))
      }
    }
  }
}

// The story's contacts that nobody recorded, apart from those that a problem in `told` describes.
fn extras(touches: [Touch], record: Record, told: [Problem]) -> List<Problem> {
  claim every problem in result {
    problem is :unrecorded(contact)
      and not record.has(contact)
      and contacts.length_among(touches, contact) >= least_noticed
  }

  claim every contact: Contact {
    record.has(contact)
      or contacts.length_among(touches, contact) < least_noticed
      or result.has(:unrecorded(contact))
      or told.any(problem => problem.describes(contact))
  }

  var problems = List<Problem>()
  for contact, length in contacts.lengths(touches) {
    if length < least_noticed { continue }
    if record.contacts.any(listed => listed.contact == contact) { continue }
    if not told.any(problem => problem.describes(contact)) { problems.push(:unrecorded(contact)) }
  }

  problems
}

fn Problem.describes(self, contact: Contact) -> Bool {
  match self {
    :reversed(pair) => contact.pair() == pair or contact.joins(pair.lower, pair.upper)
    :other_face(recorded, face) => contact == Contact { ..recorded, face }
    else => false
  }
}
