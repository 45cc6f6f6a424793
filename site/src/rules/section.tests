import ./grains { Grain, LostGrain, Pile, pile_at }
import ./sketches { Sketch, built, flat }
import ../trenches/invented { Invented, bedrock_at }

const middle = 120

// How far along the timeline to stop.
type Steps = Int where 0 <= it <= 200

// Who laid the soil in the middle of the wall, from the bottom up, with each run counted once.
fn depositors(section: Section) -> List<Size> {
  var found = List<Size>()
  for patch in section.columns[middle].patches {
    if found.last() != patch.laid.clip { found.push(patch.laid.clip) }
  }

  found
}

test "a deposit builds steadily, and reaches its line in its last step" {
  clay = flat(:silt(:marsh_clay), 800, 900, 2000)
  (rock, target) = (bedrock_at(12_000), clay.target(12_000, :rippled))
  expect built([clay], until: 800).columns[middle].surface() == rock
  expect (built([clay], until: 850).columns[middle].surface() - (rock + target) / 2).abs() <= 10
  expect built([clay], until: 895).columns[middle].surface() < target
  expect built([clay], until: 900).columns[middle].surface() == target
}

test "a channel takes what was there, and leaves what comes later" {
  clay = flat(:silt(:marsh_clay), 800, 900, 2000)
  early = built([clay, flat(:channel, 750, 800, 1000)])
  expect early.columns.all(column => column.losses.is_empty())

  // The order of the list doesn't matter, and only the years do.
  late = built([flat(:channel, 900, 950, 1000), clay])
  expect (late.columns[middle].surface() - 1000).abs() <= 31
  expect late.destroyed_by(0).keys() == [Layer.marsh_clay]
  expect (late.destroyed_by(0)[:marsh_clay] - 24_000_000).abs() < 200_000
  expect late.surviving_area(1) + late.destroyed_by(0)[:marsh_clay] == early.surviving_area(0)
}

test "a cut can't reach soil that's laid in the same step" {
  section = built([flat(:silt(:marsh_clay), 800, 805, 2000), flat(:wear, 800, 805, 0)])
  expect section.columns.all(column => column.losses.is_empty())
}

test "a cut stops at the bedrock" {
  section = built([flat(:silt(:marsh_clay), 800, 900, 2000), flat(:wear, 900, 950, 0)])
  expect section.columns.all(column => column.patches.is_empty() and column.surface() > 0)
}

test "deposits that run at the same time are interleaved" {
  clips = [flat(:silt(:marsh_clay), 800, 810, 2500), flat(:bank(:first_bank), 800, 810, 3000)]
  expect depositors(built(clips)) == [0, 1, 0, 1]
}

test "a story with no clips leaves bare rock" {
  expect built([]).columns.all(column => column.patches.is_empty())
}

test "a clip of one step does all its work, in the first step of the timeline or in the last" {
  clay = flat(:silt(:marsh_clay), 700, 705, 2000)
  cover = flat(:bank(:first_bank), 1695, 1700, 3000)
  covered = built([clay, cover]).columns[middle]
  expect covered.patches.map(patch => (patch.laid.year, patch.top, patch.sealed?.year))
    == [(700, clay.target(12_000, :rippled), 1695), (1695, cover.target(12_000, :rippled), none)]

  wear = flat(:wear, 1695, 1700, 1000)
  expect built([clay, wear]).columns[middle].surface() == wear.target(12_000, :rippled)
}

fn as_pile(column: Column) -> Pile {
  var pile = Pile { rock: column.rock }
  for patch in column.patches {
    grain = Grain { layer: patch.layer, laid: patch.laid, sealed: patch.sealed }
    pile.grains.grow_by(patch.top - patch.bottom - 1, grain)
    pile.grains.push(Grain { ..grain, scar: patch.scar.map(cut => (cut, patch.face)) })
  }

  for loss in column.losses {
    for height in reverse loss.bottom..loss.top {
      pile.lost.push(LostGrain { height, layer: loss.layer, laid: loss.laid, cut: loss.cut })
    }
  }

  pile
}

test "a column agrees with one that's built a grain at a time" (
  sketches: List<Sketch>,
  finish: Finish,
  x: Along,
  steps: Steps,
) {
  set_time_limit(120s)
  clips = sketches.map(sketch => sketch.clip())
  for year in [700 + steps * 5, 1700] {
    expect as_pile(build_column(clips, finish, bedrock_at(x), x, year))
      == pile_at(clips, bedrock_at(x), x, year, finish: finish)
  }
}

test "each trench's stories build the same wall a grain at a time" {
  set_time_limit(120s)
  for trench in Invented.all {
    dossier = trench.dossier()
    for clips in [dossier.true_clips] + dossier.accounts.map(account => account.clips) {
      section = built(clips)
      for index in 0..=240 by 24 {
        x = index * 100
        expect as_pile(section.columns[index]) == pile_at(clips, bedrock_at(x), x, 1700)
      }
    }
  }
}

test "the areas agree with the soil in each column, and with each other" (sketches: List<Sketch>) {
  set_time_limit(120s)
  section = built(sketches.map(sketch => sketch.clip()))
  var left = 0, lost = 0
  for index, column in section.columns {
    width = if index == 0 or index == 240 { 50 } else { 100 }
    left += (column.surface() - column.rock) * width
    lost += column.lost_depth() * width
  }

  positions = List.filled_by(sketches.size, index => Size(index))
  expect positions.sum(clip => section.surviving_area(clip)) == left
  expect positions.sum(clip => section.lost_area(clip)) == lost
  expect positions.sum(clip => section.destroyed_by(clip).values().sum()) == lost
}

test "a story is built on the rock that it's given, and ends where that does" {
  section = Section.finished([100, 900, 2100], :exact, [flat(:silt(:marsh_clay), 800, 900, 2000)])
  expect section.columns.map(column => (column.rock, column.patches.first()?.bottom))
    == [(100, 100), (900, 900), (2100, none)]

  // The first column stands for 5 cm of the wall, and the second for 10.
  depths = section.columns.map(column => column.surface() - column.rock)
  expect section.surviving_area(0) == depths[0] * 50 + depths[1] * 100
}
