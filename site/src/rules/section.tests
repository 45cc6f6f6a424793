import ./sketches { Sketch, flat }

const middle = 120

// Every sketch is over within this many steps.
type Steps = Int where 0 <= it <= 20

// Who laid the soil in the middle of the wall, from the bottom up, with each run counted once.
fn depositors(section: Section) -> List<Size> {
  var found = List<Size>()
  for patch in section.columns[middle].patches {
    if found.last() != patch.laid.clip { found.push(patch.laid.clip) }
  }

  found
}

test "a deposit builds steadily, and reaches its line in its last step" {
  clay = flat(:silt(:marsh_clay), 800, 900, 2000)
  (rock, target) = (bedrock_at(12_000), clay.target(12_000))
  expect Section([clay], 800).columns[middle].surface() == rock
  expect (Section([clay], 850).columns[middle].surface() - (rock + target) / 2).abs() <= 10
  expect Section([clay], 895).columns[middle].surface() < target
  expect Section([clay], 900).columns[middle].surface() == target
}

test "a channel takes what was there, and leaves what comes later" {
  clay = flat(:silt(:marsh_clay), 800, 900, 2000)
  early = Section.finished([clay, flat(:channel, 750, 800, 1000)])
  expect early.columns.all(column => column.losses.is_empty())

  // The order of the list doesn't matter, and only the years do.
  late = Section.finished([flat(:channel, 900, 950, 1000), clay])
  expect (late.columns[middle].surface() - 1000).abs() <= 31
  expect late.destroyed_by(0).keys() == [Layer.marsh_clay]
  expect (late.destroyed_by(0)[:marsh_clay] - 24_000_000).abs() < 200_000
  expect late.surviving_area(1) + late.destroyed_by(0)[:marsh_clay] == early.surviving_area(0)
}

test "a cut can't reach soil that's laid in the same step" {
  section = Section.finished([flat(:silt(:marsh_clay), 800, 805, 2000), flat(:wear, 800, 805, 0)])
  expect section.columns.all(column => column.losses.is_empty())
}

test "a cut stops at the bedrock" {
  section = Section.finished([flat(:silt(:marsh_clay), 800, 900, 2000), flat(:wear, 900, 950, 0)])
  expect section.columns.all(column => column.patches.is_empty() and column.surface() > 0)
}

test "deposits that run at the same time are interleaved" {
  clips = [flat(:silt(:marsh_clay), 800, 810, 2500), flat(:bank(:first_bank), 800, 810, 3000)]
  expect depositors(Section.finished(clips)) == [0, 1, 0, 1]
}

test "a story with no clips leaves bare rock" {
  expect Section.finished([]).columns.all(column => column.patches.is_empty())
}

// A slow model, which keeps a clip and a year for each millimeter of soil.
fn grains_at(clips: [Clip], x: Along, until: Year) -> List<(Int, Int)> {
  rock = bedrock_at(x)
  var grains = List<(Int, Int)>()
  for year in 700..until by 5 {
    for is_cutting_turn in [true, false] {
      for index, clip in clips {
        if year < clip.span.start or year >= clip.span.end { continue }
        if (clip.work is :channel | :wear) != is_cutting_turn { continue }
        steps_left = (clip.span.end - year) / 5
        gap = max(clip.target(x) - rock, 0) - grains.size
        for _ in 0..(gap.abs() + steps_left - 1) / steps_left {
          if is_cutting_turn and gap < 0 { grains.pop() }
          if not is_cutting_turn and gap > 0 { grains.push((index, year)) }
        }
      }
    }
  }

  grains
}

test "a column agrees with one that's built a grain at a time" (
  sketches: List<Sketch>,
  x: Along,
  steps: Steps,
) {
  clips = sketches.map(sketch => sketch.clip())
  year = 700 + steps * 5
  grains = build_column(clips, bedrock_at(x), x, year).patches.flat_map(patch => {
    List.filled(patch.top - patch.bottom, (Int(patch.laid.clip), Int(patch.laid.year)))
  })

  expect grains == grains_at(clips, x, year)
}
