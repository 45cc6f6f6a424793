import ./clips { Clip, Line, Span }
import ./column { Face }
import ./measures { Point }
import ./profiles { Row }
import ./records { RecordedContact }
import ./section { Section }
import ./sketches { Sketch, flat }
import ./surveys {
  Plan, bell, clay, fill, level, north_cut, north_cut_story, own_clip, stratum, told_in, topsoil,
}
import ./verdict

const clay_on_rock = Contact { upper: clay, lower: none, face: :intact }
const fill_in_clay = Contact { upper: fill, lower: clay, face: :dug }
const topsoil_on_fill = Contact { upper: topsoil, lower: fill, face: :intact }
const topsoil_on_clay = Contact { upper: topsoil, lower: clay, face: :intact }
const topsoil_in_clay = Contact { upper: topsoil, lower: clay, face: :dug }

fn entry_for(contact: Contact, survey: Survey) -> RecordedContact? {
  survey.record().contacts.first_where(listed => listed.contact == contact)
}

test "North cut has four firm contacts, and a doubtful one at the ditch's lip" {
  expect north_cut().record().contacts == [
    RecordedContact { contact: topsoil_on_fill, length: 3900, is_firm: true },
    RecordedContact { contact: topsoil_on_clay, length: 8000, is_firm: true },
    RecordedContact { contact: topsoil_in_clay, length: 100, is_firm: false },
    RecordedContact { contact: fill_in_clay, length: 3900, is_firm: true },
    RecordedContact { contact: clay_on_rock, length: 12_000, is_firm: true },
  ]
}

test "North cut's story fits it" {
  record = north_cut().record().with_finds([bell()])
  story = told_in(north_cut(), north_cut_story())
  expect verdict.problems_with(story, record) == []
}

test "a layer is absent where it's under 2 cm deep, and the next fills from the ground" {
  cases: [(Int, List<Layer>)] = [(1519, [clay, topsoil]), (1520, [clay, fill, topsoil])]
  for (height, layers) in cases {
    var survey = north_cut()
    survey.strata[1].top = level(0, 12_000, height)
    patches = survey.wall()[0].patches
    expect patches.map(patch => patch.layer) == layers
    expect patches.last()?.bottom == if layers.size == 2 { 1500 } else { 1520 }
  }
}

test "an unmarked contact is firm from 0.3 m, and a mark outranks its length" {
  cases: [(Int, Bool?, Bool)] = [
    (200, none, true), (300, none, false), (200, false, false), (300, true, true),
  ]
  for (right, mark, is_doubtful) in cases {
    var survey = north_cut()
    survey.strata.push(stratum(3, "Ash", level(100, right, 2600)))
    contact = Contact { upper: :own(3), lower: topsoil, face: :intact }
    if mark is some(word) { survey.marks.push(Mark { contact, is_doubtful: word }) }
    expect entry_for(contact, survey)
      == RecordedContact { contact, length: right, is_firm: not is_doubtful }
  }
}

test "the wall ends with its bedrock, and nothing past that is counted or holds a find" {
  for (end, columns) in [(9000, 91), (9099, 91), (9100, 92)] {
    survey = Survey { ..north_cut(), bedrock: level(0, end, 500) }
    last = (columns - 1) * 100
    expect survey.wall().size == columns
    expect entry_for(topsoil_on_clay, survey)?.length == last - 4000
    for x in [last, last + 1, 24_000] {
      find = Find { ..bell(), layer: clay, at: Point { x, height: 1000 } }
      expect survey.holds(find) == (x == last)
    }
  }
}

// A plain model of a measured line, with nothing shared with the real one. It's straight between
// its rows, and has the face of the last row at or before `x`.
fn height_and_face(rows: [Row], x: Int) -> (Int, Face)? {
  before = try rows.last_where(row => row.x <= x)
  after = try rows.first_where(row => row.x >= x)
  rise = F64((after.height - before.height) * (x - before.x)) / F64(max(after.x - before.x, 1))
  ((F64(before.height) + rise + 0.5).floor().to_int_clamped(0, 5000), before.face)
}

test "a wall agrees with one that's filled a millimeter at a time" (plan: Plan, at: u8) {
  survey = plan.survey()
  wall = survey.wall()
  expect wall.size == plan.length / 100 + 1

  index = at % wall.size
  (rock, _) = height_and_face(survey.bedrock, index * 100) else panic("there's no rock")
  var grains = List<(Layer, Face)>()
  for layer in survey.strata {
    (top, face) = height_and_face(layer.top, index * 100) else continue
    depth = top - rock - grains.size
    if depth >= 20 { grains.grow_by(depth, (layer.layer(), face)) }
  }

  expect (wall[index].rock, wall[index].surface()) == (rock, rock + grains.size)
  for depth, grain in grains {
    expect wall[index].patch_at(rock + depth).map(patch => (patch.layer, patch.face)) == grain
  }
}

test "between its ends, any clip leaves the ground where a measured line with those ends is" (
  sketch: Sketch,
  id: u8,
  one: Point,
  other: Point,
) {
  (left, right) = if one.x <= other.x { (one, other) } else { (other, one) }
  work = own_clip(sketch, first_id: id).work
  clip = Clip { work, span: Span { start: 900, end: 1000 }, line: Line { left, right } }
  soil = if work.is_cut() { [flat(:silt(clay), 700, 705, 5000)] } else { List<Clip>() }
  story = told_in(Survey { ..north_cut(), bedrock: level(0, 24_000, 0) }, soil + [clip])

  // A clip with no length is at its left end's level.
  ends = [left, if left.x == right.x { left } else { right }].map(end => Row {
    x: end.x,
    height: end.height,
  })

  for index, built in story.columns {
    (height, _) = height_and_face(ends, index * 100) else continue
    expect built.surface() == height
  }
}

// All that a verdict goes by, with each layer known only by the clip that laid it.
fn history(story: Section) -> List<List<(Int, Int, Int, Int?)>> {
  story.columns.map(built => built.patches.map(patch => {
    (
      Int(patch.top),
      Int(patch.laid.clip),
      Int(patch.laid.year),
      patch.sealed.map(it => Int(it.year)),
    )
  }))
}

// A layer's id is all that's saved of how its sheet was typed.
test "a story builds the same section, whichever ids its layers were given" (
  sketches: List<Sketch>,
  first_id: u8,
) {
  renumbered = sketches.map(sketch => own_clip(sketch, first_id: first_id))
  expect history(told_in(north_cut(), renumbered))
    == history(told_in(north_cut(), sketches.map(sketch => own_clip(sketch))))
}

// The layer of each millimeter at `x`, by its height, from the lines alone.
fn soil_by_lines(survey: Survey, x: Int) -> List<Layer?> {
  (rock, _) = height_and_face(survey.bedrock, x) else panic("there's no rock")
  var grains = List<Layer?>()
  grains.grow_by(rock, none)
  for layer in survey.strata {
    (top, _) = height_and_face(layer.top, x) else continue
    if top - grains.size >= 20 { grains.grow_by(top - grains.size, layer.layer()) }
  }

  grains.grow_by(5001 - grains.size, none)
  grains
}

// A find for each layer, on each side of each boundary that's at `x` or in its nearest column.
fn finds_on_boundaries(survey: Survey, x: Along) -> List<Find> {
  tops = [x, (x + 50) / 100 * 100].flat_map(along => {
    lines = survey.strata.map(layer => copy layer.top) + [survey.bedrock]
    lines.filter_map(line => height_and_face(line, along)?.0)
  })

  places = tops.flat_map(top => [Point.nearest(x, top - 1), Point.nearest(x, top)])
  survey.strata.flat_map(layer => places.map(at => Find { ..bell(), layer: layer.layer(), at }))
}

type FirstMeters = Int where 0 <= it <= 2000

test "a find is in its layer if its column has it there, or its lines do and its column has some" (
  plan: Plan,
  x: FirstMeters,
) {
  set_time_limit(120s)
  survey = plan.survey()
  (own, nearest) = (soil_by_lines(survey, x), soil_by_lines(survey, (x + 50) / 100 * 100))
  present = Set.of(nearest)
  for find in finds_on_boundaries(survey, x) {
    is_inside = nearest[find.at.height] == find.layer
      or (own[find.at.height] == find.layer and present.has(find.layer))
    expect (find, survey.holds(find)) == (find, is_inside)
  }
}

test "a find's cover is the next layer above its own, wherever in that layer it was measured" (
  plan: Plan,
  x: FirstMeters,
) {
  set_time_limit(120s)
  survey = plan.survey()
  wall = survey.wall()
  upward = wall[(x + 50) / 100].patches.map(patch => patch.layer)
  for find in finds_on_boundaries(survey, x) {
    if not survey.holds(find) { continue }
    own = upward.find(find.layer) else panic("the find has no soil")
    expect find.cover_on(wall) == upward.get(own + 1)
  }
}
