// A clip is one event in a story: what was done to the ground, where, and in which years.
import ./layers { Layer }
import ./measures { Along, Height, Point, Year, first_year, last_year, nearest_step, step_years }
import ./profiles { Profile, row_at }

// Silt and banks deposit a layer. Channels and wear are cuts, which take soil away.
pub type Work = silt(Layer) | bank(Layer) | channel | wear

// The kinds of work, without their layers.
pub table WorkKind | label: Str {
  silt             | "Silt settles"
  bank             | "A bank is raised"
  channel          | "A channel is dug"
  wear             | "The surface wears away"
}

// The years from `start` up to `end`, which are a whole number of steps.
pub data Span { start: Year, end: Year }
  where start < end and start % step_years == 0 and end % step_years == 0

// The line that a deposit builds up to, or that a cut takes the ground down to.
pub data Line { left: Point, right: Point } where left.x <= right.x

pub data Clip { work: Work, span: Span, line: Line, name: Text = "" }

// How closely a trench's clips keep to their lines. An invented wall has a ripple, which would be
// deeper than a measured wall's thinnest layers.
pub type Finish = rippled | exact

// Which part of a span or a line is being moved.
pub type Grip = whole | start | end

// The layer that this work deposits, or none if it's a cut.
pub fn Work.layer(self) -> Layer? {
  match self {
    :silt(layer) | :bank(layer) => layer
    :channel | :wear => none
  }
}

pub table Work.kind(self) -> WorkKind {
  :silt(_) => :silt
  :bank(_) => :bank
  :channel => :channel
  :wear    => :wear
}

pub fn Work.is_cut(self) -> Bool { self is :channel | :wear }

// The same work with another layer. A cut has none to change.
pub fn Work.laying(self, layer: Layer) -> Work {
  match self {
    :silt(_) => :silt(layer)
    :bank(_) => :bank(layer)
    :channel | :wear => self
  }
}

pub fn Span.has(self, year: Int) -> Bool { @start <= year < @end }

// Moves a span, or one end of it, by as many of these steps as there's room for.
pub fn Span.moved(self, grip: Grip, steps: Int) -> Span {
  claim if grip is :whole { result.end - result.start == @end - @start }
  claim if grip is :start { result.end == @end }
  claim if grip is :end { result.start == @start }

  years = steps * step_years
  match grip {
    :whole => {
      shift = years.clamp(first_year - @start, last_year - @end)
      Span { start: @start + shift, end: @end + shift }
    }
    :start => Span { start: (@start + years).clamp(first_year, @end - step_years), end: @end }
    :end => Span { start: @start, end: (@end + years).clamp(@start + step_years, last_year) }
  }
}

// These two set one end of a span. If it would pass the other end, the whole span moves, and is cut
// short where it would run off the timeline.
pub fn Span.starting_in(self, year: Int) -> Span {
  claim result.start == min(nearest_step(year), last_year - step_years)
  claim result.end
    == if result.start < @end { @end } else { min(result.start + @end - @start, last_year) }

  start = min(nearest_step(year), last_year - step_years)
  Span { start, end: if start < @end { @end } else { min(@end + start - @start, last_year) } }
}

pub fn Span.ending_in(self, year: Int) -> Span {
  claim result.end == max(nearest_step(year), first_year + step_years)
  claim result.start
    == if result.end > @start { @start } else { max(result.end - (@end - @start), first_year) }

  end = max(nearest_step(year), first_year + step_years)
  Span { start: if end > @start { @start } else { max(@start + end - @end, first_year) }, end }
}

// Moves a line, or one end of it, as far as it can go without leaving the wall or crossing itself.
pub fn Line.moved(self, grip: Grip, right: Int, up: Int) -> Line {
  match grip {
    :whole => {
      (lowest, highest) = (min(@left.height, @right.height), max(@left.height, @right.height))
      dx = right.clamp(-@left.x, measures.wall_width - @right.x)
      dy = up.clamp(-lowest, measures.wall_height - highest)
      Line { left: shifted(@left, dx, dy), right: shifted(@right, dx, dy) }
    }
    :start => Line { left: shifted(@left, min(right, @right.x - @left.x), up), right: @right }
    :end => Line { left: @left, right: shifted(@right, max(right, @left.x - @right.x), up) }
  }
}

fn shifted(point: Point, right: Int, up: Int) -> Point {
  Point.nearest(point.x + right, point.height + up)
}

// The height that this clip works toward at `x`. Past the ends of its line, a deposit falls away
// and the sides of a cut rise.
pub fn Clip.target(self, x: Along, finish: Finish) -> Height {
  nearest = x.clamp(@line.left.x, @line.right.x)

  // This case stays in whole numbers, so that `tracing_is_exact` can be proved.
  if finish is :exact and x == nearest { return @line.height_at(x) }

  flank = side_slope(@work) * rounded_off(F64((x - nearest).abs()))
  height = match finish {
    :exact => F64(@line.height_at(nearest)) + flank
    :rippled => F64(@line.rough_height_at(nearest)) + flank + roughness(@work, F64(x))
  }

  height.round().to_int_clamped(0, measures.wall_height)
}

// An exact clip that traces a measured line works to the very millimeter that the wall has.
pub proof fn tracing_is_exact(clip: Clip, measured: Profile, x: Along) {
  require measured.map(row => Point { x: row.x, height: row.height })
    == [clip.line.left, clip.line.right]
  claim if row_at(x, measured) is some(row) { clip.target(x, :exact) == row.height }
}

// The line's height between its ends, to the nearest millimeter, as a measured line's is.
fn Line.height_at(self, x: Along) -> Height {
  require @left.x <= x <= @right.x

  if x == @left.x { return @left.height }
  run = @right.x - @left.x
  (@left.height * (@right.x - x) + @right.height * (x - @left.x) + run / 2) / run
}

// The same, but rounded toward the left end's height. The invented walls were built this way, and
// rounding to the nearest would move them and every saved story by a millimeter here and there.
fn Line.rough_height_at(self, x: Along) -> Int {
  @left.height + (@right.height - @left.height) * (x - @left.x) / max(@right.x - @left.x, 1)
}

table side_slope(work: Work) -> F64 {
  :silt(_) => -0.35
  :bank(_) => -0.55
  :channel => 0.9
  :wear    => 0.22
}

// Eases a distance in from zero, so that a bank has shoulders and a channel has a rounded bed.
fn rounded_off(distance: F64) -> F64 {
  radius = 600.0
  (distance * distance + radius * radius).sqrt() - radius
}

// A layer's place here seeds its ripple, so another order could change a saved story's verdict.
const rippled_layers = [
  Layer.marsh_clay, :first_bank, :gray_silt, :channel_sand, :second_bank, :brown_silt, :green_silt,
  :flood_gravel, :lotus_peat, :causeway, :repair_clay,
]

// No real surface is ruled straight. The ripple depends only on the work, so two stories that
// draw the same line get the same surface. A measured layer has none.
fn roughness(work: Work, x: F64) -> F64 {
  phase = match work {
    :silt(layer) | :bank(layer) => F64(rippled_layers.find(layer) else return 0.0) * 2.1
    :channel => 0.7
    :wear => 4.0
  }

  22.0 * (x / 830.0 + phase).sin() + 9.0 * (x / 270.0 + phase * 3.0).sin()
}
