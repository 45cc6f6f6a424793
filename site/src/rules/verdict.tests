import ./clips { Clip, Span }
import ./measures { Along, Point }
import ./sketches { Sketch, built, flat, pond }
import ./surveys { doubting }

const silt_on_clay = Contact { upper: :gray_silt, lower: :marsh_clay, face: :intact }
const sand_in_silt = Contact { upper: :channel_sand, lower: :gray_silt, face: :dug }
const sand_in_clay = Contact { upper: :channel_sand, lower: :marsh_clay, face: :dug }
const clay_on_rock = Contact { upper: :marsh_clay, lower: none, face: :intact }

fn coin() -> Find {
  Find { name: "Coin", layer: :marsh_clay, at: Point { x: 3000, height: 1400 }, made: 990 }
}

fn pond_record() -> Record { Record(built(pond()).columns, [coin()]) }

fn problems_after(change: fn(edit List<Clip>)) -> List<Problem> {
  var clips = pond()
  change(edit clips)
  problems_with(built(clips), pond_record())
}

test "the record lists its contacts from the top down" {
  expect pond_record().firm_contacts() == [sand_in_silt, sand_in_clay, silt_on_clay, clay_on_rock]
}

test "a story may differ from the true one in ways that the evidence can't tell" {
  expect problems_after(clips => clips[3].span = Span { start: 1500, end: 1700 }).is_empty()
}

test "silt that comes too soon seals the coin out of the clay" {
  problems = problems_after(clips => clips[1].span = Span { start: 985, end: 1100 })
  expect problems is [:sealed_early(_, _, Act { clip: 1, year: 985 })]
}

test "a layer that the story lacks is reported once" {
  expect problems_after(clips => _ = clips.pop()) == [:missing(:channel_sand)]
}

test "a story with no clips lacks every layer, even the lowest, and nothing else is reported" {
  expect problems_after(clips => clips.clear())
    == [:missing(:marsh_clay), :missing(:gray_silt), :missing(:channel_sand)]
}

test "wear where the record has digging is the wrong face, and isn't also an extra contact" {
  expect problems_after(clips => clips[2].work = :wear)
    == [:other_face(sand_in_silt, :worn), :other_face(sand_in_clay, :worn)]
}

test "a channel that's too shallow parts the sand from the clay" {
  problems = problems_after(clips => clips[2].line = clips[2].line.moved(:whole, 0, 800))
  expect problems == [:apart(sand_in_clay.pair())]
}

test "sand that comes before the silt is the wrong way up, and meets the clay too" {
  expect problems_after(clips => clips[3].span = Span { start: 990, end: 1000 }) == [
    :reversed(sand_in_silt.pair()),
    :other_face(sand_in_clay, :intact),
    :apart(silt_on_clay.pair()),
  ]
}

test "a story needs the wall's layer on the bedrock, and no other" {
  expect problems_after(clips => clips.push(flat(:silt(:green_silt), 700, 750, 700))) == [
    :apart(clay_on_rock.pair()),
    :unrecorded(Contact { ..clay_on_rock, upper: :green_silt }),
    :unrecorded(Contact { ..clay_on_rock, lower: :green_silt }),
  ]
}

test "rock that's left bare isn't a contact" {
  expect problems_after(clips => clips.push(flat(:channel, 1500, 1510, 0, 18_000, 22_000)))
    .is_empty()
}

test "an extra contact counts once it's a meter long" {
  // At the wall's end, each of these makes a small heap on the silt.
  heap = flat(:bank(:first_bank), 1400, 1410, 2600, 0, 0)
  expect problems_after(clips => clips.push(heap)).is_empty()

  wider = flat(:bank(:first_bank), 1400, 1410, 2600, 0, 1000)
  expect problems_after(clips => clips.push(wider))
    == [:unrecorded(Contact { upper: :first_bank, lower: :gray_silt, face: :intact })]
}

// How many columns have a heap of the first bank in them, and whether that counts against the
// story.
fn heaped(heaps: List<Clip>) -> (Int, Bool) {
  story = built(pond() + heaps)
  problems = problems_with(story, pond_record())
  expect problems.all(problem => problem is :unrecorded(_))
  (
    story.columns.count(column => column.patches.any(patch => patch.layer == :first_bank)),
    not problems.is_empty(),
  )
}

fn heap(left: Along, right: Along) -> Clip {
  flat(:bank(:first_bank), 1400, 1410, 2560, left, right)
}

test "an extra contact of exactly a meter counts, and one that's just under doesn't" {
  expect heaped([heap(20_000, 20_100)]) == (9, false)
  expect heaped([heap(20_000, 20_200)]) == (10, true)

  // The column at the wall's end stands for half as much as the others.
  expect heaped([heap(0, 500)]) == (10, false)
  expect heaped([heap(0, 600)]) == (11, true)
}

test "the stretches of an extra contact are added up, even where one is above another" {
  expect heaped([heap(0, 100)]) == (6, false)
  expect heaped([heap(0, 100), heap(20_000, 20_100)]) == (15, true)

  touches = contacts.touches_in(
    built([
      flat(:silt(:marsh_clay), 800, 810, 2500), flat(:silt(:gray_silt), 800, 810, 3000),
    ]).columns
  )
  expect contacts.lengths(touches)[silt_on_clay] == 48_000
}

test "a story contradicts its own wall only where two layers lie both ways up" (
  sketches: List<Sketch>,
) {
  story = built(sketches.map(sketch => sketch.clip()))
  expect problems_with(story, Record(story.columns, [])).all(problem => problem is :reversed(_))
}

fn problems_doubting(doubted: [Contact], clips: [Clip]) -> List<Problem> {
  problems_with(built(clips), Record(built(pond()).columns, [], marks: doubting(doubted)))
}

test "a story may have a doubtful contact at any length, or lack it" {
  expect problems_doubting([silt_on_clay, clay_on_rock], pond()) == []
  expect problems_doubting([sand_in_silt], pond()[..3]) == [:missing(:channel_sand)]
  expect problems_doubting([sand_in_silt, sand_in_clay], pond()[..3]) == []
}

test "a doubtful contact with another face, or the other way up, is one that nobody found" {
  var worn = pond()
  worn[2].work = :wear
  expect problems_doubting([sand_in_silt], worn)
    == [:other_face(sand_in_clay, :worn), :unrecorded(Contact { ..sand_in_silt, face: :worn })]

  // The last clip is a heap of clay on the silt, at the wall's end.
  heaped = [0, 1000].map(right => pond() + [flat(:bank(:marsh_clay), 1400, 1410, 2560, 0, right)])
  expect problems_doubting([], heaped[0]) == [:reversed(silt_on_clay.pair())]
  expect problems_doubting([silt_on_clay], heaped[0]) == []
  expect problems_doubting([silt_on_clay], heaped[1])
    == [:unrecorded(Contact { upper: :marsh_clay, lower: :gray_silt, face: :intact })]
}
