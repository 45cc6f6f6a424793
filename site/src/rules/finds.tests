import ./clips { Clip }
import ./grains { pile_at }
import ./measures { Along, Height }
import ./sketches { Sketch, built, few_layers, flat }

// A record that buries no find, so that only the dates count.
const bare_wall = built([]).columns

fn coin(made: FindYear, height: Height = 1500) -> Find {
  Find { name: "Coin", layer: :marsh_clay, at: Point { x: 5000, height }, made }
}

// Returns the clip and the year that sealed the find's soil too early, if any did.
fn early_seal(find: Find, clips: [Clip]) -> (Int, Int)? {
  match find.dating(built(clips), bare_wall) {
    :sealed_early(_, seal) => (Int(seal.clip), Int(seal.year))
    :possible(_) => none
    :uncovered(_, _) | :adrift => panic("the find has no soil, or no cover")
  }
}

fn clay() -> Clip { flat(:silt(:marsh_clay), 800, 900, 2000) }

test "a find may be made in the year that its layer is sealed, and no later" {
  clips = [clay(), flat(:silt(:gray_silt), 1000, 1100, 3000)]
  expect early_seal(coin(999), clips) is none
  expect early_seal(coin(1000), clips) is none
  expect early_seal(coin(1001), clips) == (1, 1000)
}

test "a cover that's laid in the very last step still seals" {
  clips = [clay(), flat(:silt(:gray_silt), 1695, 1700, 3000)]
  expect early_seal(coin(1695), clips) is none
  expect early_seal(coin(1700), clips) == (1, 1695)
}

test "a layer that's never covered can take a find of any date" {
  expect early_seal(coin(1700), [clay()]) is none
}

test "a bank somewhere else on the wall doesn't seal the find's soil" {
  far_bank = flat(:bank(:first_bank), 900, 950, 3000, 18_000, 20_000)
  expect early_seal(coin(1200), [clay(), far_bank]) is none
}

test "a cover that has since worn away still sealed the layer" {
  clips = [clay(), flat(:silt(:gray_silt), 900, 950, 3000), flat(:wear, 1000, 1050, 1800)]
  expect early_seal(coin(1200), clips) == (1, 900)
}

test "of two beds of the same layer, the nearer one holds the find" {
  clips = [
    clay(),
    flat(:silt(:gray_silt), 900, 950, 3000),
    flat(:silt(:marsh_clay), 1000, 1100, 4000),
  ]
  expect early_seal(coin(1200, height: 2400), clips) == (1, 900)
  expect early_seal(coin(1200, height: 2600), clips) is none
}

test "a find that's midway between two beds of its layer is judged in the lower one" {
  // The silt parts the beds by an odd number of millimeters, so that there's a middle one.
  clips = [
    clay(),
    flat(:silt(:gray_silt), 900, 950, 3000),
    flat(:silt(:marsh_clay), 1000, 1100, 4000),
  ]
  (highest_below, lowest_above) =
    (clips[0].target(5000, :rippled) - 1, clips[1].target(5000, :rippled))
  middle = (highest_below + lowest_above) / 2
  expect middle - highest_below == lowest_above - middle
  expect early_seal(coin(1200, height: middle), clips) == (1, 900)
  expect early_seal(coin(1200, height: middle + 1), clips) is none
}

test "a find is adrift if its soil was dug away, or never laid" {
  channel = flat(:channel, 900, 950, 0, 4000, 6000)
  expect coin(800).dating(built([clay(), channel]), bare_wall) == :adrift
  expect coin(800).dating(built([]), bare_wall) == :adrift
}

// Returns the layer that the wall has over a coin in the clay, if the story leaves that uncovered.
fn lacking_cover(story: [Clip], wall: [Clip], height: Height = 1500) -> Layer? {
  dating = coin(800, height).dating(built(story), built(wall).columns)
  if dating is :uncovered(_, cover) { cover } else { none }
}

test "a buried find needs some cover at the end, and it may be any other layer" {
  silt = flat(:silt(:gray_silt), 900, 950, 3000)
  wall = [clay(), silt, flat(:silt(:brown_silt), 1000, 1100, 4000)]
  expect lacking_cover([clay()], wall) == :gray_silt
  expect lacking_cover([clay(), flat(:silt(:marsh_clay), 900, 950, 3000)], wall) == :gray_silt
  expect lacking_cover([clay(), silt, flat(:wear, 1000, 1050, 1800)], wall) == :gray_silt
  expect lacking_cover([clay(), silt, flat(:wear, 1000, 1050, 2100)], wall) is none
  expect lacking_cover([clay(), flat(:silt(:lotus_peat), 900, 950, 3000)], wall) is none
}

test "a layer that's below a find doesn't bury it, or cover it" {
  beds = [
    clay(),
    flat(:silt(:gray_silt), 900, 950, 3000),
    flat(:silt(:marsh_clay), 1000, 1100, 4000),
  ]
  expect lacking_cover([clay()], beds, height: 3500) is none
  expect lacking_cover(beds, beds + [flat(:silt(:brown_silt), 1200, 1300, 4500)], height: 3500)
    == :brown_silt
}

// This watches the wall being built, and makes no use of the seals that the patches keep.
test "a find is flagged just if another layer was ever seen over its soil before it was made" (
  sketches: List<Sketch>,
  place: u8,
) {
  // Watching builds a section for each step, so the clips keep to the first century.
  clips = sketches.map(sketch => Sketch { ..sketch, era: :early }.clip())
  section = built(clips, until: 800)
  x = Int(place) * 90
  column = Point.nearest(x, 0).column()
  patches = section.columns[column].patches
  host = patches.get(place % max(patches.size, 1)) else return

  first_covered = List.filled_by(20, step => 700 + step * 5).first_where(year => {
    seen = built(clips, until: year + 5).columns[column].patches
    year >= host.laid.year
      and seen.any(above => above.bottom > host.bottom and above.layer != host.layer)
  })

  for made in 700..=800 {
    find = Find { name: "Coin", layer: host.layer, at: Point.nearest(x, host.bottom), made }
    expect (find.dating(section, bare_wall) is :sealed_early(_, _))
      == (first_covered is some(year) and year < made)
  }
}

test "a find anywhere on the wall is judged by the nearest grain of its layer" (
  sketches: List<Sketch>,
  at: Point,
) {
  clips = sketches.map(sketch => sketch.clip())
  section = built(clips)
  index = (at.x + 50) / 100
  pile = pile_at(clips, section.columns[index].rock, index * 100, 1700)
  for layer in few_layers {
    nearest = List
      .filled_by(pile.grains.size, depth => depth)
      .filter(depth => pile.grains[depth].layer == layer)
      .min_by(depth => ((pile.rock + depth - at.height).abs(), depth))
    seal = if nearest is some(depth) { pile.grains[depth].sealed } else { none }
    sealed_in = seal?.year else 1700
    for made in [1, 700, sealed_in, min(sealed_in + 1, 1700), 1700] {
      match (Find { name: "Coin", layer, at, made }).dating(section, bare_wall) {
        :adrift => expect nearest is none
        :possible(_) => expect nearest is not none and made <= sealed_in
        :uncovered(_, _) => panic("the wall buries nothing")
        :sealed_early(_, found) => expect found == seal and made > sealed_in
      }
    }
  }
}

test "a find is left uncovered just if the wall has grains of another layer over it, and the story has none" (
  on_wall: List<Sketch>,
  in_story: List<Sketch>,
  x: Along,
) {
  set_time_limit(120s)
  index = x / 100
  wall_clips = on_wall.map(sketch => sketch.clip())
  story_clips = wall_clips[..wall_clips.size / 2] + in_story.map(sketch => sketch.clip())
  (wall, story) = (built(wall_clips).columns, built(story_clips))
  rock = wall[index].rock
  found = pile_at(wall_clips, rock, index * 100, 1700).grains.map(grain => grain.layer)
  told = pile_at(story_clips, rock, index * 100, 1700).grains.map(grain => grain.layer)
  for depth in 0..found.size by 250 {
    layer = found[depth]
    judged = List
      .filled_by(told.size, other => other)
      .filter(other => told[other] == layer)
      .min_by(other => ((other - depth).abs(), other))
    is_bare = judged is some(grain) and told[grain..].all(above => above == layer)
    wanted = if is_bare { found[depth..].first_where(above => above != layer) } else { none }

    find = Find { name: "Coin", layer, at: Point.nearest(index * 100, rock + depth), made: 700 }
    lacking = if find.dating(story, wall) is :uncovered(_, cover) { some(cover) } else { none }
    expect lacking == wanted
  }
}
