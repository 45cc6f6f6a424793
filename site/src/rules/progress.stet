// What the clips must have done to one column by a certain year. This is only for claims.
// `lines` has the height of each clip's line in that column.
import ./clips { Clip }
import ./column { Column }
import ./measures { Height, first_year, step_years }

// Each step that begins before `year` has had its cuts, and then its deposits.
pub spec fn ground_by(year: Int, rock: Int, clips: [Clip], lines: [Height]) -> Int {
  decreases max(year, 0)

  if year <= first_year { return rock }
  step = year - 1 - (year - 1) % step_years
  after_cuts = cut_down(ground_by(step, rock, clips, lines), rock, clips, lines, step, clips.size)
  built_up(after_cuts, clips, lines, step, clips.size)
}

// The ground, once the cuts among the first `count` clips have had their turn in this step.
pub spec fn cut_down(
  ground: Int,
  rock: Int,
  clips: [Clip],
  lines: [Height],
  step: Int,
  count: Int,
) -> Int {
  if not (0 < count <= min(clips.size, lines.size)) { return ground }
  before = cut_down(ground, rock, clips, lines, step, count - 1)
  if clips[count - 1].work is :silt(_) | :bank(_) { return before }
  before - portion(before - max(lines[count - 1], rock), clips[count - 1], step)
}

// The same, for the deposits.
pub spec fn built_up(ground: Int, clips: [Clip], lines: [Height], step: Int, count: Int) -> Int {
  if not (0 < count <= min(clips.size, lines.size)) { return ground }
  before = built_up(ground, clips, lines, step, count - 1)
  if clips[count - 1].work is :channel | :wear { return before }
  before + portion(lines[count - 1] - before, clips[count - 1], step)
}

// A running clip does an even share of the work that's left, rounded up.
pub spec fn portion(work_left: Int, clip: Clip, step: Int) -> Int {
  if work_left <= 0 or step < clip.span.start or step >= clip.span.end { return 0 }
  work_left.ceil_div((clip.span.end - step).ceil_div(step_years))
}

// No deposit has laid soil above its line, and no cut has taken any from below its own.
pub spec fn keeps_to_lines(column: Column, lines: [Height]) -> Bool {
  are_patches_low = every patch in column.patches {
    patch.laid.clip < lines.size and patch.top <= lines[patch.laid.clip]
  }

  are_losses_high = every loss in column.losses {
    loss.cut.clip < lines.size and loss.bottom >= lines[loss.cut.clip]
  }

  are_patches_low and are_losses_high
}

// A deposit leaves the ground at its line or above, until a later cut. A cut leaves nothing above
// its line, but for soil that's laid in its last step or after it.
pub spec fn has_reached_line(column: Column, clip: Clip, line: Height) -> Bool {
  match clip.work {
    :silt(_) | :bank(_) => column.surface() >= line
      or any loss in column.losses { loss.cut.year >= clip.span.end }
    :channel | :wear => every patch in column.patches {
      patch.top <= line or patch.laid.year >= clip.span.end - step_years
    }
  }
}
