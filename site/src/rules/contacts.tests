import ./clips { Clip }
import ./sketches { built, flat }
import ./section { Section }

const silt_on_clay = Contact { upper: :gray_silt, lower: :marsh_clay, face: :intact }
const clay_on_rock = Contact { upper: :marsh_clay, lower: none, face: :intact }

fn touches_after(clips: [Clip]) -> List<Touch> { touches_in(built(clips).columns) }

fn clay() -> Clip { flat(:silt(:marsh_clay), 800, 900, 2000) }

fn silt() -> Clip { flat(:silt(:gray_silt), 1100, 1200, 3000) }

test "a layer on the rock, or on another layer, makes one contact, as long as the wall" {
  expect lengths(touches_after([clay(), silt()])).map((contact, length) => (contact, length))
    == [(clay_on_rock, 24_000), (silt_on_clay, 24_000)]
  expect touches_after([clay()]).all(touch => touch.contact() == clay_on_rock)
  expect touches_after([]).is_empty()
}

test "the bedrock has one kind of face, however it was laid bare" {
  cuts = [flat(:channel, 950, 1000, 0, 0, 4000), flat(:wear, 950, 1000, 0, 20_000, 24_000)]
  on_rock = lengths(touches_after([clay(), silt()] + cuts)).keys().filter(met => met.lower is none)
  expect on_rock == [Contact { ..clay_on_rock, upper: :gray_silt }, clay_on_rock]
}

test "a contact has the face that the latest cut left" {
  wear = flat(:wear, 900, 950, 1500)
  channel = flat(:channel, 950, 1000, 1000)
  expect silt_on_clay.fit(touches_after([clay(), silt()]), []) == :agrees
  expect silt_on_clay.fit(touches_after([clay(), wear, silt()]), []) == :other_face(:worn)
  expect silt_on_clay.fit(touches_after([clay(), wear, channel, silt()]), []) == :other_face(:dug)
}

test "a cut through part of a contact leaves the rest of it agreeing" {
  touches = touches_after([clay(), flat(:channel, 950, 1000, 1000, 4000, 6000), silt()])
  expect silt_on_clay.fit(touches, []) == :agrees
  expect Contact { ..silt_on_clay, face: :dug }.fit(touches, []) == :agrees
}

test "layers that are parted by a third don't touch" {
  sand = flat(:silt(:channel_sand), 900, 1000, 2500)
  expect silt_on_clay.fit(touches_after([clay(), sand, silt()]), []) == :apart
}

test "one place that's the wrong way up outweighs any that agree" {
  more_clay = flat(:bank(:marsh_clay), 1300, 1310, 3200, 1000, 1000)
  expect silt_on_clay.fit(touches_after([clay(), silt(), more_clay]), []) == :reversed
}

test "a wrong face is the one that's in the recorded place, or else the story's commonest" {
  story = touches_after([clay(), flat(:channel, 950, 1000, 1000, 4000, 6000), silt()])
  wall = touches_after([clay(), flat(:wear, 950, 1000, 1900, 4000, 6000), silt()])
  worn = Contact { ..silt_on_clay, face: :worn }
  expect worn.fit(story, wall) == :other_face(:dug)
  expect worn.fit(story, []) == :other_face(:intact)
}

test "a contact is no longer than a short wall" {
  wall = Section.finished(List.filled(21, 500), :exact, [clay()]).columns
  expect lengths(touches_in(wall))[clay_on_rock] == 2000
}
