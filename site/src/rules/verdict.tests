import ./clips { Clip, Span }
import ./measures { Point }
import ./sketches { Sketch, flat, pond }

const silt_on_clay = Contact { upper: :gray_silt, lower: :marsh_clay, face: :intact }
const sand_in_silt = Contact { upper: :channel_sand, lower: :gray_silt, face: :dug }
const sand_in_clay = Contact { upper: :channel_sand, lower: :marsh_clay, face: :dug }

fn coin() -> Find {
  Find { name: "Coin", layer: :marsh_clay, at: Point { x: 3000, height: 1400 }, made: 990 }
}

fn pond_record() -> Record { Record(Section.finished(pond()), [coin()]) }

fn problems_after(change: fn(edit List<Clip>)) -> List<Problem> {
  var clips = pond()
  change(edit clips)
  problems_with(Section.finished(clips), pond_record())
}

test "the record lists its contacts from the top down" {
  expect pond_record().contacts == [sand_in_silt, sand_in_clay, silt_on_clay]
}

test "a story may differ from the true one in ways that the evidence can't tell" {
  expect problems_after(clips => clips[3].span = Span { start: 1500, end: 1700 }).is_empty()
}

test "silt that comes too soon seals the coin out of the clay" {
  problems = problems_after(clips => clips[1].span = Span { start: 985, end: 1100 })
  expect problems is [:sealed_early(_, _, Act { clip: 1, year: 985 })]
}

test "a layer that the story lacks is reported once" {
  expect problems_after(clips => _ = clips.pop()) == [:missing(:channel_sand)]
}

test "a story with no clips lacks every layer, even the lowest, and nothing else is reported" {
  expect problems_after(clips => clips.clear())
    == [:missing(:marsh_clay), :missing(:gray_silt), :missing(:channel_sand)]
}

test "wear where the record has digging is the wrong face, and isn't also an extra contact" {
  expect problems_after(clips => clips[2].work = :wear)
    == [:other_face(sand_in_silt, :worn), :other_face(sand_in_clay, :worn)]
}

test "a channel that's too shallow parts the sand from the clay" {
  problems = problems_after(clips => clips[2].line = clips[2].line.moved(:whole, 0, 800))
  expect problems == [:apart(sand_in_clay.pair())]
}

test "sand that comes before the silt is the wrong way up, and meets the clay too" {
  expect problems_after(clips => clips[3].span = Span { start: 990, end: 1000 }) == [
    :reversed(sand_in_silt.pair()),
    :other_face(sand_in_clay, :intact),
    :apart(silt_on_clay.pair()),
  ]
}

test "an extra contact counts once it's a meter long" {
  // At the wall's end, each of these makes a small heap on the silt.
  heap = flat(:bank(:first_bank), 1400, 1410, 2600, 0, 0)
  expect problems_after(clips => clips.push(heap)).is_empty()

  wider = flat(:bank(:first_bank), 1400, 1410, 2600, 0, 1000)
  expect problems_after(clips => clips.push(wider))
    == [:unrecorded(Contact { upper: :first_bank, lower: :gray_silt, face: :intact })]
}

test "a story contradicts its own wall only where two layers lie both ways up" (
  sketches: List<Sketch>,
) {
  story = Section.finished(sketches.map(sketch => sketch.clip()))
  expect problems_with(story, Record(story, [])).all(problem => problem is :reversed(_))
}
