// What keeps a survey out of the notebook, whether it comes from the sheet or from a file.
import unicode
import ./lists { without_repeats }
import ./survey { Survey }

// In characters.
pub const longest_name = 40

pub type NameFlaw = blank | too_long

// A layer is named by its position. The sheet can't make a survey that's damaged.
pub type Flaw =
  | title(NameFlaw)
  | no_layers
  | name(Size, NameFlaw)
  | repeated_name(Size)
  | no_soil(Size)
  | damaged

pub fn flaw_in_name(name: Str) -> NameFlaw? {
  if name.is_blank() { return :blank }
  if name.char_count() > longest_name { :too_long } else { none }
}

pub fn flaw_in(survey: Survey) -> Flaw? {
  if flaw_in_name(survey.title) is some(flaw) { return :title(flaw) }
  if survey.strata.is_empty() { return :no_layers }

  var taken = Set.of([unicode.name_key("Bedrock")])
  for position, stratum in survey.strata {
    if flaw_in_name(stratum.name) is some(flaw) { return :name(position, flaw) }
    if not taken.add(unicode.name_key(stratum.name)) { return :repeated_name(position) }
  }

  found = survey.contacts_in_columns()
  for position, stratum in survey.strata {
    if found.all(contact => contact.upper != stratum.layer()) { return :no_soil(position) }
  }

  ids = survey.strata.map(stratum => stratum.id)
  marked = survey.marks.map(mark => mark.contact)
  is_whole = without_repeats(ids) == ids
    and marked.all(contact => found.has(contact))
    and without_repeats(marked) == marked
    and survey.strata.all(stratum => stratum.color.alpha() == 255)
  if is_whole { none } else { :damaged }
}
