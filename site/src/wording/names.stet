// What the page calls clips, layers and measurements.
import unicode
import ../rules/clips { Clip, Span, Work }
import ../rules/column { Face }
import ../rules/contacts { Contact }
import ../rules/layers { Layer }
import ../rules/legends { Legend }

// A clip's own name, or else one that says what it does.
pub fn title(clip: Clip, legend: Legend) -> Text {
  if clip.name.is_blank() { plain_title(clip.work, legend) } else { clip.name }
}

pub fn plain_title(work: Work, legend: Legend) -> Text {
  match work {
    :silt(layer) => "{label(layer, legend)} settles"
    :bank(layer) => "{label(layer, legend)} is raised"
    :channel | :wear => work.kind().label
  }
}

pub fn years(span: Span) -> Text { "{span.start}–{span.end}" }

pub fn meters(millimeters: Int) -> Text { "{(F64(millimeters) / 1000.0).to_fixed(1)} m" }

// A contact may end in half a column, and rounding that could put it on the wrong side of a limit.
pub fn length(millimeters: Int) -> Text {
  if millimeters % 100 == 0 { return meters(millimeters) }
  "{(F64(millimeters) / 1000.0).to_fixed(2)} m"
}

// A layer's name. As in a contact, none is the bedrock.
pub fn label(layer: Layer?, legend: Legend) -> Text {
  if layer is some(named) { legend.entry(named).name } else { "Bedrock" }
}

// The same, for the middle of a sentence.
pub fn soil(layer: Layer?, legend: Legend) -> Text { "the {in_sentence(label(layer, legend))}" }

// A capital further in shows that the name is a code or a proper name, as "SU 104" is.
fn in_sentence(name: Str) -> Text {
  for (offset, char) in unicode.char_indices(name) {
    if offset > 0 and unicode.is_upper(char) { return name }
  }

  name.lower_ascii()
}

// Says how one layer lies on another, as in "the gray silt lies on the marsh clay".
pub fn contact(met: Contact, legend: Legend) -> Text {
  "{soil(met.upper, legend)} {lying(met.face)} {soil(met.lower, legend)}"
}

pub table lying(face: Face) -> Str {
  :intact => "lies on"
  :dug    => "fills a cut in"
  :worn   => "lies on a worn face of"
}

pub table condition(face: Face) -> Str {
  :intact => "undisturbed"
  :dug    => "dug"
  :worn   => "worn"
}

expect ["Ditch fill", "Fossé", "A", "104"].map(in_sentence) == ["ditch fill", "fossé", "a", "104"]
expect ["SU 104", "Pit B", "104B", "Pit Ö", "pH 4"].all(name => in_sentence(name) == name)
expect [250, 300, 12_000].map(length) == ["0.25 m", "0.3 m", "12.0 m"]
