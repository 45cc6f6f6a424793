// Chooses the years, the layer and the line that a new clip starts out with.
import ../rules/clips { Clip, Kind, Line, Span, Work }
import ../rules/measures { Point, Year, first_year, last_year, nearest_step, wall_width }
import ../rules/section { Section }
import ../trenches/trenches { Trench }

// A deposit takes the oldest layer of its kind that the story lacks, traced from the wall. Any
// other clip goes in the middle of the wall, where it will make a visible difference.
pub fn new_clip(kind: Kind, trench: Trench, story: [Clip], playhead: Year) -> Clip {
  span = free_span(kind, story, playhead)
  alike = trench.dossier().true_clips.filter(clip => clip.work.kind() == kind)
  lacking = alike.first_where(clip => {
    not clip.work.is_cut() and story.all(other => other.work.layer() != clip.work.layer())
  })

  if lacking is some(traced) { return Clip { work: traced.work, span, line: traced.line } }

  work: Work = alike.last()?.work else panic("every trench has each kind of work")
  middle = Point.nearest(wall_width / 2, 0).column()
  ground = Section(trenches.bedrock(), story, span.start).columns[middle].surface()
  Clip { work, span, line: starting_line(kind, ground) }
}

// It starts at the playhead, or after the other clips if that's at the end.
fn free_span(kind: Kind, story: [Clip], playhead: Year) -> Span {
  wanted = if playhead < last_year {
    playhead
  } else {
    story.map(clip => clip.span.end).max() else first_year
  }

  start = nearest_step(min(wanted, last_year - usual_years(kind)))
  Span { start, end: start + usual_years(kind) }
}

table usual_years(kind: Kind) -> Int {
  :silt    => 100
  :bank    => 30
  :channel => 20
  :wear    => 60
}

fn starting_line(kind: Kind, ground: Int) -> Line {
  (width, rise) = match kind {
    :silt => (wall_width, 500)
    :bank => (2000, 1000)
    :channel => (1500, -1000)
    :wear => (wall_width, -400)
  }

  Line {
    left: Point.nearest((wall_width - width) / 2, ground + rise),
    right: Point.nearest((wall_width + width) / 2, ground + rise),
  }
}

test "a clip of any kind can be added to any trench, at any time" (
  kind: Kind,
  trench: Trench,
  year: Year,
) {
  expect new_clip(kind, trench, [], year).work.kind() == kind
}
