// Plays a story's clips through time, to build the cross section as it stood in any year.
import ./clips { Clip, Finish }
import ./column { Act, Column, Face, Loss, Patch }
import ./layers { Layer }
import ./measures { Along, Height, Year, column_count, column_spacing, first_year, step_years }
import ./progress { built_up, cut_down, ground_by, has_reached_line, keeps_to_lines, portion }
import ./walls { Bedrock, column_width }

// The wall that these clips have built by the start of `year`.
pub type Section {
  pub readonly clips: List<Clip>,
  pub readonly finish: Finish,
  pub readonly year: Year,
  pub readonly columns: List<Column>,
}
  claim 2 <= @columns.size <= column_count
  claim every column in @columns { is_work_of(column, @clips, @year) }
  claim every index, column in @columns {
    is_up_to_date(column, @clips, @finish, index * column_spacing, @year)
  }

// Every clip has done its work at `x` in each step before `year`, and no more.
spec fn is_up_to_date(column: Column, clips: [Clip], finish: Finish, x: Along, year: Int) -> Bool {
  lines = clips.map(clip => clip.target(x, finish))
  column.surface() == ground_by(year, column.rock, clips, lines)
    and keeps_to_lines(column, lines)
    and every index, clip in clips {
      clip.span.end > year or has_reached_line(column, clip, lines[index])
    }
}

// All that's in the column was done before `year`, by the right kind of clip, while that ran.
spec fn is_work_of(column: Column, clips: [Clip], year: Int) -> Bool {
  are_patches_explained = every patch in column.patches {
    patch.laid.year < year
      and is_laying(patch.laid, patch.layer, clips)
      and (if patch.sealed is some(seal) {
        seal.year < year and is_covering(seal, patch.layer, clips)
      })
      and is_face_explained(patch, clips, year)
  }

  are_losses_explained = every loss in column.losses {
    loss.cut.year < year and is_laying(loss.laid, loss.layer, clips) and is_cutting(loss.cut, clips)
  }

  are_patches_explained and are_losses_explained
}

spec fn is_during_clip(act: Act, clips: [Clip]) -> Bool {
  act.clip < clips.size and clips[act.clip].span.start <= act.year < clips[act.clip].span.end
}

spec fn is_laying(act: Act, layer: Layer, clips: [Clip]) -> Bool {
  is_during_clip(act, clips)
    and (clips[act.clip].work == :silt(layer) or clips[act.clip].work == :bank(layer))
}

spec fn is_covering(act: Act, covered: Layer, clips: [Clip]) -> Bool {
  is_during_clip(act, clips)
    and clips[act.clip].work is :silt(layer) | :bank(layer)
    and layer != covered
}

spec fn is_cutting(act: Act, clips: [Clip]) -> Bool {
  is_during_clip(act, clips) and clips[act.clip].work is :channel | :wear
}

// A channel leaves a dug face, and wear a worn one. Any other face is as it was laid.
spec fn is_face_explained(patch: Patch, clips: [Clip], year: Int) -> Bool {
  cut = patch.scar else return patch.face is :intact
  cut.year < year
    and is_during_clip(cut, clips)
    and (clips[cut.clip].work, patch.face) is (:channel, :dug) | (:wear, :worn)
}

// Between the rock and the surface, every point is in just one patch, which a depositing clip laid.
pub proof fn soil_has_one_origin(section: Section, column: Column, height: Int) {
  require section.columns.has(column) and column.rock <= height < column.surface()
  claim any i, patch in column.patches {
    patch.bottom <= height < patch.top
      and is_laying(patch.laid, patch.layer, section.clips)
      and every j, other in column.patches { j == i or not (other.bottom <= height < other.top) }
  }
}

// No cut destroys the work of a clip that began only once the cut was over.
pub proof fn later_soil_is_safe(section: Section, column: Column, loss: Loss) {
  require section.columns.has(column) and column.losses.has(loss)
  claim section.clips[loss.laid.clip].span.start < section.clips[loss.cut.clip].span.end
}

pub fn Section.new(rock: Bedrock, finish: Finish, clips: [Clip], year: Year) -> Section {
  claim result.clips == clips and result.finish == finish and result.year == year
  claim result.columns.size == rock.size
  claim every index, column in result.columns { column.rock == rock[index] }

  var columns = List<Column>()
  for index, height in rock {
    columns.push(build_column(clips, finish, height, index * column_spacing, year))
  }

  Section { clips: copy clips, finish, year, columns }
}

// The section that the excavators would find, if the story were true.
pub fn Section.finished(rock: Bedrock, finish: Finish, clips: [Clip]) -> Section {
  claim result.clips == clips and result.finish == finish and result.year == measures.last_year
  claim result.columns.size == rock.size
  claim every index, column in result.columns { column.rock == rock[index] }

  Section(rock, finish, clips, measures.last_year)
}

// Within a step, the cuts go first. So none of them can reach soil that's laid in the same years.
fn build_column(clips: [Clip], finish: Finish, rock: Height, x: Along, until: Year) -> Column {
  claim is_work_of(result, clips, until) and is_up_to_date(result, clips, finish, x, until)
  claim result.rock == rock

  targets = clips.map(clip => clip.target(x, finish))
  var column = Column(rock)
  for year in first_year..until by step_years {
    invariant column.surface() == ground_by(year, rock, clips, targets)

    cut_for_a_step(edit column, clips, targets, year)
    lay_for_a_step(edit column, clips, targets, year)
  }

  column
}

fn cut_for_a_step(edit column: Column, clips: [Clip], targets: [Height], year: Year) {
  proved require is_work_of(column, clips, year) and targets.size == clips.size
  proved require keeps_to_lines(column, targets)
  claim is_work_of(column, clips, year + 1) and keeps_to_lines(column, targets)
  claim column.rock == old column.rock
  claim column.surface()
    == cut_down(old column.surface(), column.rock, clips, targets, year, clips.size)
  claim every index, clip in clips {
    if clip.span.end <= year and has_reached_line(old column, clip, targets[index]) {
      has_reached_line(column, clip, targets[index])
    }
  }

  claim every index, clip in clips {
    if clip.work.is_cut() and clip.span.end == year + step_years {
      has_reached_line(column, clip, targets[index])
    }
  }

  for index, clip in clips {
    invariant column.surface()
      == cut_down(old column.surface(), column.rock, clips, targets, year, index)

    if not (clip.span.has(year) and clip.work.is_cut()) { continue }
    excess = column.surface() - max(targets[index], column.rock)
    if excess <= 0 { continue }
    face: Face = if clip.work is :channel { :dug } else { :worn }
    column.cut(column.surface() - share(excess, clip, year), face, Act { clip: index, year })
  }
}

fn lay_for_a_step(edit column: Column, clips: [Clip], targets: [Height], year: Year) {
  proved require is_work_of(column, clips, year + 1) and targets.size == clips.size
  proved require keeps_to_lines(column, targets)
  claim is_work_of(column, clips, year + 1) and keeps_to_lines(column, targets)
  claim column.rock == old column.rock
  claim column.surface() == built_up(old column.surface(), clips, targets, year, clips.size)
  claim every index, clip in clips {
    if clip.span.end <= year + step_years and has_reached_line(old column, clip, targets[index]) {
      has_reached_line(column, clip, targets[index])
    }
  }

  claim every index, clip in clips {
    if not clip.work.is_cut() and clip.span.end == year + step_years {
      has_reached_line(column, clip, targets[index])
    }
  }

  for index, clip in clips {
    invariant column.surface() == built_up(old column.surface(), clips, targets, year, index)

    if not clip.span.has(year) { continue }
    layer = clip.work.layer() else continue
    room = targets[index] - column.surface()
    if room <= 0 { continue }
    column.lay(layer, column.surface() + share(room, clip, year), Act { clip: index, year })
  }
}

// A clip spreads the work that's left over the steps that it has left. Rounding up means that it
// makes a start in its first step, however thin the layer is.
fn share(work_left: Int, clip: Clip, year: Year) -> Int {
  require work_left > 0 and clip.span.has(year)
  claim 0 < result <= work_left and result == portion(work_left, clip, year)
  claim if clip.span.end == year + step_years { result == work_left }

  work_left.ceil_div((clip.span.end - year).ceil_div(step_years))
}

pub fn Section.has_layer(self, layer: Layer) -> Bool {
  @columns.any(column => column.patches.any(patch => patch.layer == layer))
}

// The area of each layer that a cut has destroyed, in square millimeters.
pub fn Section.destroyed_by(self, cut: Size) -> Map<Layer, Int> {
  var areas = Map<Layer, Int>()
  for index, column in @columns {
    for loss in column.losses {
      if loss.cut.clip != cut { continue }
      areas.get_or_insert(loss.layer, 0) += (loss.top - loss.bottom) * column_width(index, @columns)
    }
  }

  areas
}

// The area of a deposit that's still there, in square millimeters.
pub fn Section.surviving_area(self, deposit: Size) -> Int {
  var area = 0
  for index, column in @columns {
    for patch in column.patches {
      if patch.laid.clip == deposit {
        area += (patch.top - patch.bottom) * column_width(index, @columns)
      }
    }
  }

  area
}

// The area of a deposit that cuts have taken, in square millimeters.
pub fn Section.lost_area(self, deposit: Size) -> Int {
  var area = 0
  for index, column in @columns {
    for loss in column.losses {
      if loss.laid.clip == deposit {
        area += (loss.top - loss.bottom) * column_width(index, @columns)
      }
    }
  }

  area
}
