// Chooses the years, the layer and the line that a new clip starts out with.
import ../rules/clips { Clip, WorkKind, Line, Span, Work }
import ../rules/layers { Layer }
import ../rules/measures { Point, Year, first_year, last_year, nearest_step }
import ../rules/section { Section }
import ../rules/survey { Survey }
import ../rules/walls { Bedrock }
import ../trenches/invented { Invented }
import ../trenches/trenches { Trench }

// A deposit is traced from the wall, if there's a layer to trace. Any other clip goes in the middle
// of the wall, where it will make a visible difference.
pub fn new_clip(
  kind: WorkKind,
  trench: Trench,
  rock: Bedrock,
  story: [Clip],
  playhead: Year,
) -> Clip {
  span = free_span(kind, story, playhead)
  (work, traced) = match trench {
    :invented(site) => from_true_story(kind, site, story)
    :own(survey) => from_survey(kind, survey, story)
  }

  if traced is some(line) { return Clip { work, span, line } }
  wall = Section(rock, trench.finish(), story, span.start).columns
  ground = wall[wall.size / 2].surface()
  Clip { work, span, line: starting_line(kind, ground, walls.length_of(wall)) }
}

// A deposit takes the oldest layer of its kind that the story lacks.
fn from_true_story(kind: WorkKind, trench: Invented, story: [Clip]) -> (Work, Line?) {
  alike = trench.dossier().true_clips.filter(clip => clip.work.kind() == kind)
  lacking = alike.first_where(clip => clip.work.layer() is some(layer) and lacks(story, layer))
  if lacking is some(traced) { return (traced.work, traced.line) }
  (alike.last()?.work else panic("every trench has each kind of work"), none)
}

// A deposit takes the oldest layer that the story lacks, or else the newest.
fn from_survey(kind: WorkKind, survey: Survey, story: [Clip]) -> (Work, Line?) {
  stratum = survey.strata.first_where(stratum => lacks(story, stratum.layer()))
    else survey.strata.last()
    else panic("a saved survey has a layer")
  (first, last) = (stratum.top[0], stratum.top[stratum.top.size - 1])
  line = Line {
    left: Point { x: first.x, height: first.height },
    right: Point { x: last.x, height: last.height },
  }

  match kind {
    :silt => (:silt(stratum.layer()), line)
    :bank => (:bank(stratum.layer()), line)
    :channel => (:channel, none)
    :wear => (:wear, none)
  }
}

fn lacks(story: [Clip], layer: Layer) -> Bool { story.all(clip => clip.work.layer() != layer) }

// It starts at the playhead, or after the other clips if that's at the end.
fn free_span(kind: WorkKind, story: [Clip], playhead: Year) -> Span {
  wanted = if playhead < last_year {
    playhead
  } else {
    story.map(clip => clip.span.end).max() else first_year
  }

  start = nearest_step(min(wanted, last_year - usual_years(kind)))
  Span { start, end: start + usual_years(kind) }
}

table usual_years(kind: WorkKind) -> Int {
  :silt    => 100
  :bank    => 30
  :channel => 20
  :wear    => 60
}

fn starting_line(kind: WorkKind, ground: Int, length: Int) -> Line {
  (width, rise) = match kind {
    :silt => (length, 500)
    :bank => (2000, 1000)
    :channel => (1500, -1000)
    :wear => (length, -400)
  }

  Line {
    left: Point.nearest((length - width) / 2, ground + rise),
    right: Point.nearest((length + width) / 2, ground + rise),
  }
}
