// The sheet on which a trench is entered, as a plain value that keeps whatever was typed.
import colors { Color }
import unicode
import ../rules/contacts { Contact }
import ../rules/legends { Texture }
import ../rules/profiles { Profile, RockProfile }
import ../rules/records { Mark }
import ../rules/rows { LineFault, read_line, write_line }
import ../rules/survey { Stratum, Survey, max_layers }

pub data Draft { key id: Size, name: Text, color: Color, texture: Texture, rows: Text }

pub data Sheet {
  title: Text = "",
  bedrock: Text = "",
  layers: List<Draft> = [],
  marks: List<Mark> = [],

  // A new layer mustn't take over the clips, finds or marks of one that's been removed.
  used_ids: List<Size> = [],
} where layers.size <= max_layers

// `owner` is the name of the layer, or of the bedrock.
pub data BadLine { owner: Text, fault: LineFault }

pub fn Sheet.blank() -> Sheet {
  var sheet = Sheet {}
  sheet.add_layer()
  sheet
}

pub fn sheet_for(survey: Survey) -> Sheet {
  Sheet {
    title: survey.title,
    bedrock: write_line(survey.bedrock),
    layers: survey.strata.map(stratum => Draft {
      id: stratum.id,
      name: stratum.name,
      color: stratum.color,
      texture: stratum.texture,
      rows: write_line(stratum.top),
    }),
    marks: survey.marks,
    used_ids: survey.strata.map(stratum => stratum.id),
  }
}

// New layers take turns among the invented ones' colors and textures.
pub fn Sheet.add_layer(edit self) {
  if @layers.size == max_layers { return }
  var id: Size = 0
  while @used_ids.has(id) { id += 1 }
  @used_ids.push(id)
  like = legends.invented.entries[id % legends.invented.entries.size]
  @layers.push(Draft { id, name: "", color: like.color, texture: like.texture, rows: "" })
}

pub fn Sheet.set_mark(edit self, contact: Contact, is_doubtful: Bool?) {
  @marks.retain(mark => mark.contact != contact)
  if is_doubtful is some(word) { @marks.push(Mark { contact, is_doubtful: word }) }
}

// A layer that has no name yet goes by its number.
pub fn Sheet.name_at(self, position: Size) -> Text {
  name = unicode.trim(@layers[position].name)
  if name.is_blank() { "Layer {position + 1}" } else { "{name}" }
}

// As much as can be drawn so far, which is nothing until there's a bedrock. Bad rows are left out.
pub fn Sheet.preview(self) -> Survey? {
  bedrock = try RockProfile.of(read_line(@bedrock, :rock).rows)
  var strata = List<Stratum>()
  for position, draft in @layers {
    top = Profile.of(read_line(draft.rows, :layer).rows) else continue
    strata.push(draft.stratum(@name_at(position), top))
  }

  Survey { title: @title, bedrock, strata, marks: @marks }
}

// What's saved. It fails at the first bad line, and drops any mark whose contact has gone.
pub fn Sheet.survey(self) -> Survey {
  bedrock = RockProfile.of(good_rows(@bedrock, :rock, "Bedrock")) else panic(unreported)
  var strata = List<Stratum>()
  for position, draft in @layers {
    top = Profile.of(good_rows(draft.rows, :layer, @name_at(position))) else panic(unreported)
    strata.push(draft.stratum(unicode.trim(draft.name), top))
  }

  var survey = Survey { title: unicode.trim(@title), bedrock, strata, marks: [] }
  found = survey.contacts_in_columns()
  survey.marks = @marks.filter(mark => found.has(mark.contact))
  survey
}

const unreported = "rows that have no fault make a line"

fn good_rows(text: Str, kind: rows.Owner, owner: Str) -> List<profiles.Row> {
  line = read_line(text, kind)
  if line.fault is some(fault) { fail BadLine { owner, fault } }
  line.rows
}

fn Draft.stratum(self, name: Str, top: Profile) -> Stratum {
  Stratum { id: @id, name, color: @color, texture: @texture, top }
}
