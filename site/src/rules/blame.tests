import ./clips { Clip, Finish, Span, Work }
import ./column { Face }
import ./finds { Find }
import ./grains { pile_at }
import ./measures { Along, Point }
import ./sketches { Sketch, built, flat, pond }

// The culprits of each problem, once the true story of the pond has been changed. Its clips are the
// clay, the silt, the channel and the sand, and the next is numbered 4.
fn culprits_after(change: fn(edit List<Clip>)) -> List<List<Size>> {
  coin = Find { name: "Coin", layer: :gray_silt, at: Point { x: 3000, height: 2400 }, made: 1400 }
  record = Record(built(pond()).columns, [coin])
  var clips = pond()
  change(edit clips)
  story = built(clips)
  verdict.problems_with(story, record).map(problem => culprits(problem, story, record))
}

test "an early sealing and an extra contact point to the cover and what it covered" {
  expect culprits_after(clips => clips.push(flat(:bank(:first_bank), 1300, 1310, 3000, 3000, 3000)))
    == [[1, 4], [1, 4]]
}

test "a find whose soil was dug away points to that cut, and not to the other" {
  expect culprits_after(clips => clips.push(flat(:channel, 1500, 1510, 1000, 3000, 3000)))
    == [[1, 4]]
}

test "a channel that's dug too late is blamed for the sand that it never held" {
  expect culprits_after(clips => { clips[2].span = Span { start: 1400, end: 1410 } }) == [[3, 2]]
}

test "a layer that has wholly gone points to each cut that took it" {
  expect culprits_after(clips => clips.push(flat(:wear, 1500, 1600, 800))) == [[1, 2, 4], [3, 4]]
}

test "a layer that comes between two others is blamed with them" {
  found = culprits_after(clips => clips.push(flat(:silt(:green_silt), 900, 950, 1800)))
  expect found[0] == [0, 4, 1]
}

test "a channel that's dug before the silt is blamed for the face that it didn't make" {
  found = culprits_after(clips => {
    clips[2].span = Span { start: 900, end: 910 }
    clips[3].line = clips[3].line.moved(:whole, 0, 400)
  })

  expect found[1] == [2, 1, 3]
}

test "a channel that's too shallow is blamed, with the silt that it left in the way" {
  expect culprits_after(clips => clips[2].line = clips[2].line.moved(:whole, 0, 800))
    == [[0, 1, 2, 3]]
}

test "no clip is blamed for a layer that the story leaves out" {
  expect culprits_after(clips => _ = clips.pop()) == [[]]
}

test "a find whose layer was never laid there points to the soil that's in its place" {
  found = culprits_after(clips => clips.push(flat(:bank(:first_bank), 900, 910, 3000, 3000, 3000)))
  expect found[0] == [4, 1]
}

test "a fill that comes before the layer that it cuts is blamed along with its channel" {
  found = culprits_after(clips => {
    clips[2].span = Span { start: 900, end: 910 }
    clips[3] = flat(:silt(:channel_sand), 910, 950, 1450, 10_000, 13_000)
  })

  expect found[0] == [2, 3, 1]
}

// The wall has a bank on the clay, and the story puts a strip of sand under its left end. Returns
// in how many of the contact's columns that parts the two, out of how many, and whether it's
// blamed.
fn parted_by_sand(sand_right: Along) -> (Int, Int, Bool) {
  clay = flat(:silt(:marsh_clay), 800, 900, 1500)
  bank = flat(:bank(:first_bank), 1000, 1010, 2000, 0, 6200)
  sand = flat(:silt(:channel_sand), 900, 910, 1560, 0, sand_right)
  record = Record(built([clay, bank]).columns, [])
  story = built([clay, bank, sand])
  pair = Pair { upper: :first_bank, lower: :marsh_clay }
  places = record.touches_between(pair)
  parted = places.count(touch => {
    story.columns[touch.column].patches.any(patch => patch.layer == :channel_sand)
  })

  (parted, places.size, culprits(:apart(pair), story, record).has(2))
}

test "a clip is blamed for parting two layers along a quarter of their contact, and no less" {
  expect parted_by_sand(1300) == (18, 76, false)
  expect parted_by_sand(1400) == (19, 76, true)
  expect parted_by_sand(2000) == (25, 76, true)
}

test "a wrong face points to both layers, and to the cut that left it" {
  expect culprits_after(clips => clips[2].work = :wear) == [[1, 2, 3], [0, 2, 3]]
}

test "a find whose soil was dug away doesn't point to what filled the hole" {
  found = culprits_after(clips => {
    clips.push(flat(:channel, 1500, 1510, 1000, 3000, 3000))
    clips.push(flat(:silt(:lotus_peat), 1600, 1610, 2450, 0, 6000))
  })

  expect found[0] == [1, 4]
}

test "a layer that's never laid doesn't point to a cut that should have come after it" {
  found = culprits_after(clips => clips[1] = flat(:silt(:gray_silt), 1000, 1100, 0))
  expect found[0] == [1]
}

// Silt lies on clay, whose face is undisturbed but for one cut.
fn cut_clay(cut: Work) -> List<Clip> {
  [
    flat(:silt(:marsh_clay), 800, 900, 2000),
    flat(cut, 900, 910, 1500, 4000, 6000),
    flat(:silt(:gray_silt), 1000, 1100, 3000),
  ]
}

test "a cut could have made a recorded face if it's of that kind, and comes within 900 mm of it" {
  finish = each(Finish.rippled, :exact)
  for (work, other_work, face) in [(Work.channel, Work.wear, Face.dug), (:wear, :channel, :worn)] {
    record = Record(built(cut_clay(work), finish: finish).columns, [])
    cuts = [
      flat(work, 700, 705, 2400, 4000, 6000),
      flat(work, 700, 705, 2401, 4000, 6000),
      flat(other_work, 700, 705, 1500, 4000, 6000),
      // This one is level with the undisturbed part of the contact, and far from the cut part.
      flat(work, 700, 705, 2000, 22_000, 24_000),
    ]
    contact = Contact { upper: :gray_silt, lower: :marsh_clay, face }
    expect likely_cuts(contact, built(cuts, finish: finish), record) == [0]
  }
}

test "a contact is at fault only where it has the wrong face" {
  story = built(cut_clay(:channel))
  dug = Contact { upper: :gray_silt, lower: :marsh_clay, face: :dug }
  for problem in [Problem.unrecorded(dug), :other_face(Contact { ..dug, face: :worn }, :dug)] {
    touches = offending_touches(problem, story)
    expect not touches.is_empty() and touches.all(touch => touch.contact().face is :dug)
  }
}

test "an uncovered find points to the cuts that took a cover off its soil, and to no other cut" {
  coin = Find { name: "Coin", layer: :marsh_clay, at: Point { x: 3000, height: 1000 }, made: 800 }
  record = Record(built(pond()).columns, [coin])
  story = built(
    pond() + [
      // The first of these cuts takes only clay, and the next two take silt off the coin's clay.
      flat(:wear, 900, 910, 1400, 2000, 4000),
      flat(:channel, 1400, 1410, 2000, 3000, 3000),
      flat(:channel, 1500, 1510, 1200, 3000, 3000),
      // This one is somewhere else, and so is this heap of the covering layer.
      flat(:channel, 1600, 1610, 1200, 20_000, 20_000),
      flat(:bank(:gray_silt), 1650, 1660, 2600, 24_000, 24_000),
    ]
  )
  problem = verdict.problems_with(story, record)[0]
  expect problem is :uncovered(_, _, :gray_silt)
  expect culprits(problem, story, record) == [0, 1, 5, 6, 8]
}

test "a layer that keeps the clay off the bedrock is blamed with it, and no cut is" {
  expect culprits_after(clips => clips.push(flat(:silt(:green_silt), 700, 750, 700)))
    == [[4, 0], [4], [4, 0]]
}

test "soil on the bedrock points to the clips that laid it, and each cut that reached the rock there" {
  found = culprits_after(clips => {
    // The first cut stops short. The second reaches the rock, and so does the third, after a
    // refill.
    clips.push(flat(:channel, 1110, 1120, 800, 10_000, 13_000))
    clips.push(flat(:channel, 1120, 1130, 0, 10_000, 13_000))
    clips.push(flat(:silt(:marsh_clay), 1130, 1140, 900))
    clips.push(flat(:channel, 1140, 1150, 0, 10_000, 13_000))

    // This one leaves the rock bare somewhere else.
    clips.push(flat(:channel, 1500, 1510, 0, 20_000, 22_000))
  })

  expect found == [[5, 7, 3]]
}

test "soil on the bedrock is found, and blamed, as it is a grain at a time" (
  sketches: List<Sketch>,
) {
  set_time_limit(120s)
  clips = sketches.map(sketch => sketch.clip())
  story = built(clips)
  for touch in contacts.touches_in(story.columns)
      .filter(touch => touch.lower is none and touch.column % 60 == 0) {
    column = story.columns[touch.column]
    pile = pile_at(clips, column.rock, touch.column * 100, 1700)
    cuts = pile.lost.filter(grain => grain.height == pile.rock).map(grain => grain.cut.clip)
    expect (touch.upper.layer, touch.height()) == (pile.grains[0].layer, pile.rock)
    expect makers(touch, column) == [pile.grains[0].laid.clip] + cuts
  }
}
