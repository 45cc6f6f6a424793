// The record's finds and contacts as rows of a table, with what a story makes of each.
import fields
import ./names
import ../rules/contacts { Fit }
import ../rules/finds { Dating, Find }
import ../rules/legends { Legend }
import ../rules/records { Record, RecordedContact }
import ../rules/section { Section }
import ../state/notebook { Tally }

pub data FindRow { position: Size, name: Text, layer: Text, made: Int, verdict: Text, agrees: Bool }
pub FindRow is fields.Fields

pub data ContactRow {
  position: Size,
  upper: Text,
  lying: Text,
  lower: Text,
  length: Int?,
  verdict: Text,
  agrees: Bool?,
}

pub ContactRow is fields.Fields

// A contact on the sheet, where there's no story to judge.
pub data MeasuredRow { position: Size, contact: Text, length: Int?, standing: Text }
pub MeasuredRow is fields.Fields

pub fn find_rows(record: Record, story: Section, legend: Legend) -> List<FindRow> {
  List.filled_by(record.finds.size, position => {
    find = record.finds[position]
    find_row(position, find, find.dating(story, record.wall), legend)
  })
}

fn find_row(position: Size, find: Find, dating: Dating, legend: Legend) -> FindRow {
  verdict: Text = match dating {
    :possible(host) => if host.sealed is some(seal) {
      "Sealed in {seal.year}"
    } else {
      "Never sealed"
    }
    :sealed_early(_, seal) => "Sealed in {seal.year}"
    :uncovered(_, _) => "Left uncovered"
    :adrift => "No such soil there"
  }

  FindRow {
    position,
    name: find.name,
    layer: names.label(find.layer, legend),
    made: find.made,
    verdict,
    agrees: dating is :possible(_),
  }
}

// The doubtful contacts come last, and a story neither agrees with those nor contradicts them.
pub fn contact_rows(record: Record, story: Section, legend: Legend) -> List<ContactRow> {
  touches = contacts.touches_in(story.columns)
  firm_first = record.contacts.sorted_by(listed => not listed.is_firm)
  List.filled_by(firm_first.size, position => {
    RecordedContact { contact, length, is_firm } = firm_first[position]
    fit = if is_firm { some(contact.fit(touches, record.firm_touches)) } else { none }
    ContactRow {
      position,
      upper: names.label(contact.upper, legend),
      lying: names.lying(contact.face),
      lower: names.label(contact.lower, legend),
      length,
      verdict: fit.map(verdict_on) else "Doubtful",
      agrees: fit.map(it => it is :agrees),
    }
  })
}

fn verdict_on(fit: Fit) -> Text {
  match fit {
    :agrees => "Agrees"
    :reversed => "Wrong way up"
    :other_face(face) => "Face is {names.condition(face)}"
    :apart => "Never meet"
  }
}

pub fn pasted(tally: Tally) -> Text {
  added = "{tally.added.with_noun("find", "finds")} added"
  if tally.skipped == 0 { added } else { "{added}, {tally.skipped} already recorded" }
}

// What a story that fits has got right.
pub fn agreement(record: Record) -> Text {
  firm = record.firm_contacts().size
  of_contacts: Text = match firm {
    0 => "No contact is firmly recorded"
    1 => "It has the 1 recorded contact"
    else => "It has all {firm} recorded contacts"
  }

  of_finds: Text = match record.finds.size {
    0 => "there are no finds to date it by"
    1 => "the find had time to get into its layer"
    else => "each of the {record.finds.size} finds had time to get into its layer"
  }

  "{of_contacts}, and {of_finds}."
}

// These keep the record's order, so that marking a contact doesn't move its row.
pub fn measured_rows(listed: [RecordedContact], legend: Legend) -> List<MeasuredRow> {
  List.filled_by(listed.size, position => {
    RecordedContact { contact, length, is_firm } = listed[position]
    (upper, lower) = (names.label(contact.upper, legend), names.label(contact.lower, legend))
    MeasuredRow {
      position,
      contact: "{upper} {names.lying(contact.face)} {lower}",
      length,
      standing: if is_firm { "Firm" } else { "Doubtful" },
    }
  })
}
