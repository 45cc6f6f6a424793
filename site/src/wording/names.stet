// What the page calls clips, layers and measurements.
import ../rules/clips { Clip, Span, Work }

// A clip's own name, or else one that says what it does.
pub fn title(clip: Clip) -> Text {
  if clip.name.is_blank() { plain_title(clip.work) } else { clip.name }
}

pub fn plain_title(work: Work) -> Text {
  match work {
    :silt(layer) => "{layer.label} settles"
    :bank(layer) => "{layer.label} is raised"
    :channel => "A channel is dug"
    :wear => "The surface wears away"
  }
}

pub fn years(span: Span) -> Text { "{span.start}–{span.end}" }
