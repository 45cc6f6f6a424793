// Where a survey's layers touch side by side, on a slope or at an upright end. Columns miss such a
// contact if it's steep, so this follows the measured lines themselves.
import ./column { Face }
import ./contacts { Contact }
import ./measures { Along }
import ./profiles { Profile, row_at }
import ./survey { Survey, least_depth }

// Two layers that touch for this much height in all have a contact.
const least_height = 100.0

// Lines cross between whole millimeters. Heights that are this close only differ by rounding.
const slack = 0.000001

// A line's straight run across a strip of wall in which no line has a row. `position` is its
// layer's, or none for the bedrock.
data Course { position: Size?, face: Face, left: F64, rise: F64 }

// A layer's soil on one side of an upright line.
data Exposure { position: Size, bottom: F64, top: F64 }

// Two layers by their positions, and the face of the earlier.
data Meeting { later: Size, earlier: Size, face: Face }

// A pass along the wall from left to right. `x` is where its strip starts, and `edge` is the soil
// just behind the place that it has reached.
data Sweep {
  survey: read Survey,
  x: Along = 0,
  edge: List<Exposure> = [],
  heights: Map<Meeting, F64> = Map(),
}

// The contacts that have enough height on a wall that ends at `end`.
pub fn contacts_up_to(end: Along, survey: Survey) -> List<Contact> {
  claim every contact in result { contact.lower is not none }

  high = heights_up_to(end, survey).filter((_, height) => height >= least_height - slack).keys()
  high.sorted_by(met => (-met.later, -met.earlier, Int(met.face))).map(met => Contact {
    upper: survey.strata[met.later].layer(),
    lower: survey.strata[met.earlier].layer(),
    face: met.face,
  })
}

fn heights_up_to(end: Along, survey: Survey) -> Map<Meeting, F64> {
  var sweep = Sweep { survey }
  stops = stops_up_to(end, survey)
  for at, left in stops {
    // The last strip has no width. It's for a line that starts in the wall's last column.
    right = stops.get(at + 1) else left
    rock = course_of(survey.bedrock, none, left, right)
      else panic("the bedrock runs the whole length of the wall")
    var lines = List<Course>()
    for position, stratum in survey.strata {
      if course_of(stratum.top, position, left, right) is some(course) { lines.push(course) }
    }

    sweep.x = left
    sweep.fill([rock], lines, 0.0, 1.0)
  }

  sweep.heights
}

// Each place on the wall where any line has a row, and then the wall's end.
fn stops_up_to(end: Along, survey: Survey) -> List<Along> {
  rows = survey.bedrock + survey.strata.flat_map(stratum => stratum.top)
  Set.of(rows.map(row => Along(min(row.x, end)))).keys().sorted()
}

// Returns none unless the line crosses the whole strip.
fn course_of(line: Profile, position: Size?, left: Along, right: Along) -> Course? {
  if left < line[0].x or right > line[line.size - 1].x { return none }
  next = min(line.partition_point(row => row.x <= left), line.size - 1)
  (before, after) = (line[next - 1], line[next])
  slope = F64(after.height - before.height) / F64(after.x - before.x)
  Course {
    position,
    face: before.face,
    left: F64(before.height) + slope * F64(left - before.x),
    rise: slope * F64(right - left),
  }
}

// `part` is how far across the strip, from 0 to 1.
fn Course.height_at(self, part: F64) -> F64 { @left + @rise * part }

// Fills the ground up to each of `lines` in turn, as a column is filled, over a part of the strip.
// That part is split wherever a layer thins out.
fn Sweep.fill(edit self, take stack: List<Course>, lines: [Course], from: F64, to: F64) {
  for at, line in lines {
    ground = stack[stack.size - 1]
    spare_from = line.height_at(from) - ground.height_at(from) - F64(least_depth)
    spare_to = line.height_at(to) - ground.height_at(to) - F64(least_depth)
    if min(spare_from, spare_to) >= -slack {
      stack.push(line)
    } else if max(spare_from, spare_to) > slack {
      split = from + (to - from) * spare_from / (spare_from - spare_to)
      @fill(copy stack, lines[at..], from, split)
      return @fill(stack, lines[at..], split, to)
    }
  }

  @meet_upright(exposures(stack, from))
  @meet_sloping(stack, to - from)
  @edge = exposures(stack, to)
}

fn exposures(stack: [Course], part: F64) -> List<Exposure> {
  var found = List<Exposure>()
  for at, line in stack {
    position = line.position else continue
    found.push(Exposure {
      position,
      bottom: stack[at - 1].height_at(part),
      top: line.height_at(part),
    })
  }

  found
}

// Two layers meet upright wherever one is behind the sweep, and the other is just ahead of it.
fn Sweep.meet_upright(edit self, ahead: [Exposure]) {
  var i = 0, j = 0
  while i < @edge.size and j < ahead.size {
    (one, other) = (@edge[i], ahead[j])
    shared = min(one.top, other.top) - max(one.bottom, other.bottom)
    if one.position != other.position and shared > slack {
      (earlier, later) = (min(one.position, other.position), max(one.position, other.position))
      row = row_at(@x, @survey.strata[earlier].top) else panic("a layer is under its own line")
      @add(Meeting { later, earlier, face: row.face }, shared)
    }

    if one.top < other.top { i += 1 } else { j += 1 }
  }
}

// Each layer meets the one under it for as much height as that one's line rises or falls.
fn Sweep.meet_sloping(edit self, stack: [Course], width: F64) {
  for at in 1..stack.size {
    under = stack[at - 1]
    (some(later), some(earlier)) = (stack[at].position, under.position) else continue
    @add(Meeting { later, earlier, face: under.face }, under.rise.abs() * width)
  }
}

fn Sweep.add(edit self, meeting: Meeting, height: F64) {
  @heights.get_or_insert(meeting, 0.0) += height
}
