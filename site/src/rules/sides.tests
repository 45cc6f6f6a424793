import ./profiles { Row }
import ./records { Mark }
import ./surveys { level, north_cut, stratum }
import ./survey

fn wall_of(lines: [Profile]) -> Survey {
  Survey {
    ..north_cut(),
    strata: List.filled_by(lines.size, id => stratum(id, "Layer {id}", lines[id])),
  }
}

fn on(upper: Size, lower: Size, face: Face = :intact) -> Contact {
  Contact { upper: :own(upper), lower: :own(lower), face }
}

// The record's contacts that no column has.
fn between_columns(survey: Survey) -> List<Contact> {
  survey.record().contacts.filter(listed => listed.length is none).map(listed => listed.contact)
}

test "two layers touch from 10 cm of height, with all their stretches added up" {
  cases: [(Along, Along, Int, Bool)] = [
    (4000, 5000, 50, true), (4000, 5000, 49, false), (4030, 5070, 50, true),
    (0, 5000, 100, true), (0, 5000, 99, false), (4000, 12_000, 99, false),
    (12_000, 13_000, 100, true),
  ]
  for (left, right, depth, do_touch) in cases {
    survey = wall_of([level(left, right, 2000), level(0, 12_000, 500 + depth)])
    expect (left, depth, between_columns(survey))
      == (left, depth, if do_touch { [on(1, 0)] } else { List<Contact>() })
  }
}

test "an upright end has the face of its own row, and bares every layer that ends there" {
  footing: Profile = [
    Row { x: 4000, height: 1000, face: :dug },
    Row { x: 5000, height: 1000, face: :worn },
  ]
  survey = wall_of([footing, level(4000, 5000, 2000), level(0, 12_000, 1500)])
  expect between_columns(survey) == [on(2, 1), on(2, 0, face: :dug), on(2, 0, face: :worn)]
}

// It drops by a meter in the millimeter after 5.03 m.
fn cliff(top: Int) -> Profile {
  [(0, top), (5030, top), (5031, top - 1000), (12_000, top - 1000)].map(((x, height)) => Row {
    x,
    height,
  })
}

test "a layer of 2 cm parts two others on the steepest slope, and a thinner one is absent" {
  expect wall_of([cliff(2000), cliff(2020), level(0, 12_000, 3000)]).sides() == [on(2, 1), on(1, 0)]
  expect wall_of([cliff(2000), cliff(2019), level(0, 12_000, 3000)]).sides() == [on(2, 0)]
}

test "two fills both meet a side that's only a millimeter wide" {
  survey = wall_of([cliff(2000), level(0, 12_000, 1500), level(0, 12_000, 1800)])
  expect between_columns(survey) == [on(2, 0)]
}

test "nothing touches past the wall's end, and the bedrock isn't a layer" {
  expect between_columns(wall_of([level(12_001, 13_000, 2000), level(0, 24_000, 1500)])) == []
  in_rock = Survey {
    ..wall_of([level(0, 12_000, 1500), level(0, 12_000, 1800)]),
    bedrock: cliff(2000),
  }

  expect between_columns(in_rock) == []
}

test "a layer touches nothing where it's 2 cm deep at only a single point" {
  lines: List<Profile> = [
    [Row { x: 25, height: 719 }, Row { x: 50, height: 600 }],
    [Row { x: 25, height: 739 }, Row { x: 75, height: 500 }],
    level(0, 75, 800),
  ]

  // The last two touch for 19.5 mm upright at 50 mm along, and then for 119.5 mm down to the rock.
  height = heights_up_to(12_000, wall_of(lines))[Meeting { later: 2, earlier: 1, face: :intact }]
  expect height.to_fixed(3) == "139.000"
}

test "no mark makes a side firm" {
  var survey = wall_of([level(4000, 5000, 2000), level(0, 12_000, 1500)])
  survey.marks.push(Mark { contact: on(1, 0), is_doubtful: false })
  expect between_columns(survey) == [on(1, 0)] and not survey.record().firm_contacts().has(on(1, 0))
}

// A row to generate. The rows crowd into the wall's first half meter, so their lines are steep, and
// often end or cross between two columns.
data Notch {
  run: Int where 1 <= it <= 5,
  decimeters: Int where 0 <= it <= 9,
  extra: Int where 0 <= it <= 40,
  face: Face,
}

data Zigzag { first: Notch, second: Notch, more: List<Notch> where it.size <= 2 }

fn Zigzag.profile(self) -> Profile {
  var rows = List<Row>(), x = -25
  for notch in [@first, @second] + @more {
    x += notch.run * 25
    rows.push(Row { x, height: notch.decimeters * 100 + notch.extra, face: notch.face })
  }

  rows
}

type Zigzags = List<Zigzag> where it.size <= 6

fn crowded(lines: Zigzags) -> Survey {
  Survey {
    ..north_cut(),
    bedrock: [Row { x: 0, height: 0 }, Row { x: 310, height: 200 }, Row { x: 2000, height: 0 }],
    strata: List.filled_by(lines.size, at => stratum(9 - at, "Layer {at}", lines[at].profile())),
  }
}

// The rest is a slow model, which shares nothing with the sweep. It cuts the wall into slivers that
// are a tenth of a millimeter wide, and sees what each has beside the last.
data Piece { position: Size, bottom: F64, top: F64 }
data Sliver { x: F64, pieces: List<Piece> }

// A power of two, so that a row is exactly midway between the slivers on each side of it.
const hair = 1.0 / 8192.0

fn line_at(rows: [Row], x: F64) -> (F64, Face)? {
  before = try rows.last_where(row => F64(row.x) <= x)
  after = try rows.first_where(row => F64(row.x) >= x)
  part = (x - F64(before.x)) / F64(max(after.x - before.x, 1))
  (F64(before.height) + F64(after.height - before.height) * part, before.face)
}

fn sliver_at(survey: Survey, x: F64) -> Sliver {
  var ground = line_at(survey.bedrock, x)?.0 else return Sliver { x, pieces: [] }
  var pieces = List<Piece>()
  for position, layer in survey.strata {
    (top, _) = line_at(layer.top, x) else continue
    if top - ground < 19.999999999 { continue }
    pieces.push(Piece { position, bottom: ground, top })
    ground = top
  }

  Sliver { x, pieces }
}

fn heights_by_slivers(survey: Survey) -> Map<Contact, F64> {
  var heights = Map<Contact, F64>(), last = Sliver { x: 0.0, pieces: [] }
  for tenths in 0..5000 {
    // Where there may be a row, it looks at each side of that, since the place itself has no width.
    x = F64(tenths) / 10.0
    places: List<F64> = if tenths % 250 == 0 { [x - hair, x + hair] } else { [x] }
    for place in places {
      sliver = sliver_at(survey, place)
      add_meetings(edit heights, last, sliver, survey)
      last = sliver
    }
  }

  heights
}

fn add_meetings(edit heights: Map<Contact, F64>, left: Sliver, right: Sliver, survey: Survey) {
  // Wherever the layers change, it looks closer, since a wedge may be narrower than a sliver.
  middle = (left.x + right.x) / 2.0
  if right.x - left.x > hair * 3.0
      and left.pieces.map(it => it.position) != right.pieces.map(it => it.position) {
    between = sliver_at(survey, middle)
    add_meetings(edit heights, left, between, survey)
    return add_meetings(edit heights, between, right, survey)
  }

  for one in left.pieces {
    for other in right.pieces {
      shared = min(one.top, other.top) - max(one.bottom, other.bottom)
      if one.position == other.position or shared <= 0.0 { continue }
      earlier = survey.strata[min(one.position, other.position)]
      later = survey.strata[max(one.position, other.position)]
      (_, face) = line_at(earlier.top, middle) else panic("the earlier line isn't there")
      contact = Contact { upper: later.layer(), lower: earlier.layer(), face }
      heights.get_or_insert(contact, 0.0) += shared
    }
  }
}

// The model can be out by a small part of a millimeter.
test "a record has the contacts of its columns, and just those others that touch for 10 cm of height" (
  lines: Zigzags,
) {
  set_time_limit(120s)
  survey = crowded(lines)
  record = survey.record()
  listed = record.contacts.map(it => it.contact)
  in_columns = contacts.lengths(contacts.touches_in(record.wall))
  heights = heights_by_slivers(survey)
  for contact, height in heights { expect height < 100.5 or listed.has(contact) }

  for contact in listed {
    expect in_columns.has(contact) or (heights.get(contact) else 0.0) > 99.5
  }
}
