import ./profiles { Row }
import ./surveys { level, north_cut, stratum }
import ./survey { Mark }

fn wall_of(lines: [Profile]) -> Survey {
  Survey {
    ..north_cut(),
    strata: List.filled_by(lines.size, id => stratum(id, "Layer {id}", lines[id])),
  }
}

fn on(upper: Size, lower: Size, face: Face = :intact) -> Contact {
  Contact { upper: :own(upper), lower: :own(lower), face }
}

test "two layers touch from 10 cm of height, with all their stretches added up" {
  cases: [(Along, Along, Int, Bool)] = [
    (4000, 5000, 50, true), (4000, 5000, 49, false), (4030, 5070, 50, true),
    (0, 5000, 100, true), (0, 5000, 99, false), (4000, 12_000, 99, false),
    (12_000, 13_000, 100, true),
  ]
  for (left, right, depth, do_touch) in cases {
    survey = wall_of([level(left, right, 2000), level(0, 12_000, 500 + depth)])
    expect (left, depth, survey.record().sides)
      == (left, depth, if do_touch { [on(1, 0)] } else { List<Contact>() })
  }
}

test "an upright end has the face of its own row, and bares every layer that ends there" {
  footing: Profile = [
    Row { x: 4000, height: 1000, face: :dug },
    Row { x: 5000, height: 1000, face: :worn },
  ]
  survey = wall_of([footing, level(4000, 5000, 2000), level(0, 12_000, 1500)])
  expect survey.record().sides == [on(2, 1), on(2, 0, face: :dug), on(2, 0, face: :worn)]
}

// It drops by a meter in the millimeter after 5.03 m.
fn cliff(top: Int) -> Profile {
  [(0, top), (5030, top), (5031, top - 1000), (12_000, top - 1000)].map(((x, height)) => Row {
    x,
    height,
  })
}

test "a layer of 2 cm parts two others on the steepest slope, and a thinner one is absent" {
  expect wall_of([cliff(2000), cliff(2020), level(0, 12_000, 3000)]).contacts_by_height()
    == [on(2, 1), on(1, 0)]
  expect wall_of([cliff(2000), cliff(2019), level(0, 12_000, 3000)]).contacts_by_height()
    == [on(2, 0)]
}

test "two fills both meet a side that's only a millimeter wide" {
  survey = wall_of([cliff(2000), level(0, 12_000, 1500), level(0, 12_000, 1800)])
  expect survey.record().sides == [on(2, 0)]
}

test "nothing touches past the wall's end, and the bedrock isn't a layer" {
  expect wall_of([level(12_001, 13_000, 2000), level(0, 24_000, 1500)]).record().sides == []
  in_rock = Survey {
    ..wall_of([level(0, 12_000, 1500), level(0, 12_000, 1800)]),
    bedrock: cliff(2000),
  }

  expect in_rock.record().sides == []
}

test "no mark makes a side firm" {
  var survey = wall_of([level(4000, 5000, 2000), level(0, 12_000, 1500)])
  survey.marks.push(Mark { contact: on(1, 0), is_doubtful: false })
  expect survey.record().sides == [on(1, 0)] and not survey.record().contacts.has(on(1, 0))
}

// A row to generate. The rows crowd into the wall's first half meter, so their lines are steep, and
// often end or cross between two columns.
data Notch {
  run: Int where 1 <= it <= 5,
  decimeters: Int where 0 <= it <= 9,
  extra: Int where 0 <= it <= 40,
  face: Face,
}

data Zigzag { first: Notch, second: Notch, more: List<Notch> where it.size <= 2 }

fn Zigzag.profile(self) -> Profile {
  var rows = List<Row>(), x = -25
  for notch in [@first, @second] + @more {
    x += notch.run * 25
    rows.push(Row { x, height: notch.decimeters * 100 + notch.extra, face: notch.face })
  }

  rows
}

type Zigzags = List<Zigzag> where it.size <= 6

fn crowded(lines: Zigzags) -> Survey {
  Survey {
    ..north_cut(),
    bedrock: [Row { x: 0, height: 0 }, Row { x: 310, height: 200 }, Row { x: 2000, height: 0 }],
    strata: List.filled_by(lines.size, at => stratum(9 - at, "Layer {at}", lines[at].profile())),
  }
}

// The rest is a slow model, from the ticket's words. It cuts the wall into slivers that are a tenth
// of a millimeter wide, and sees what each has beside the last.
data Piece { position: Size, bottom: F64, top: F64, face: Face }

fn line_at(rows: [Row], tenths: Int) -> (F64, Face)? {
  before = try rows.last_where(row => row.x * 10 <= tenths)
  after = try rows.first_where(row => row.x * 10 >= tenths)
  part = F64(tenths - before.x * 10) / F64(max(after.x - before.x, 1) * 10)
  (F64(before.height) + F64(after.height - before.height) * part, before.face)
}

fn sliver_at(survey: Survey, tenths: Int) -> List<Piece> {
  var ground = line_at(survey.bedrock, tenths)?.0 else panic("there's no rock")
  var pieces = List<Piece>()
  for position, layer in survey.strata {
    (top, face) = line_at(layer.top, tenths) else continue
    if top - ground < 19.9999 { continue }
    pieces.push(Piece { position, bottom: ground, top, face })
    ground = top
  }

  pieces
}

fn heights_by_slivers(survey: Survey) -> Map<Contact, F64> {
  var heights = Map<Contact, F64>(), last = List<Piece>()
  for tenths in 0..5000 {
    sliver = sliver_at(survey, tenths)
    for one in last {
      for other in sliver {
        shared = min(one.top, other.top) - max(one.bottom, other.bottom)
        if one.position == other.position or shared <= 0.0 { continue }
        (earlier, later) = if one.position < other.position { (one, other) } else { (other, one) }
        (upper, lower) = (survey.strata[later.position], survey.strata[earlier.position])
        contact = Contact { upper: upper.layer(), lower: lower.layer(), face: earlier.face }
        heights.get_or_insert(contact, 0.0) += shared
      }
    }

    last = sliver
  }

  heights
}

// A line moves up to 4 mm from one sliver to the next, so the model can be out by a centimeter.
test "a record has the contacts of its columns, and just those others that touch for 10 cm of height" (
  lines: Zigzags,
) {
  set_time_limit(120s)
  survey = crowded(lines)
  record = survey.record()
  listed = record.listed()
  in_columns = contacts.lengths(contacts.touches_in(record.wall))
  heights = heights_by_slivers(survey)
  for contact, height in heights { expect height < 110.0 or listed.has(contact) }

  for contact in listed {
    expect in_columns.has(contact) or (heights.get(contact) else 0.0) > 90.0
  }
}
