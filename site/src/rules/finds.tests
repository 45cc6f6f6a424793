import ./clips { Clip }
import ./measures { Height }
import ./sketches { flat }

fn coin(made: Year, height: Height = 1500) -> Find {
  Find { name: "Coin", layer: :marsh_clay, at: Point { x: 5000, height }, made }
}

// Returns the clip and the year that sealed the find's soil too early, if any did.
fn early_seal(find: Find, clips: [Clip]) -> (Int, Int)? {
  match find.dating(Section.finished(clips)) {
    :sealed_early(_, seal) => (Int(seal.clip), Int(seal.year))
    :possible(_) => none
    :adrift => panic("the find has no soil")
  }
}

fn clay() -> Clip { flat(:silt(:marsh_clay), 800, 900, 2000) }

test "a find may be made in the year that its layer is sealed, and no later" {
  clips = [clay(), flat(:silt(:gray_silt), 1000, 1100, 3000)]
  expect early_seal(coin(999), clips) is none
  expect early_seal(coin(1000), clips) is none
  expect early_seal(coin(1001), clips) == (1, 1000)
}

test "a layer that's never covered can take a find of any date" {
  expect early_seal(coin(1700), [clay()]) is none
}

test "a bank somewhere else on the wall doesn't seal the find's soil" {
  far_bank = flat(:bank(:first_bank), 900, 950, 3000, 18_000, 20_000)
  expect early_seal(coin(1200), [clay(), far_bank]) is none
}

test "a cover that has since worn away still sealed the layer" {
  clips = [clay(), flat(:silt(:gray_silt), 900, 950, 3000), flat(:wear, 1000, 1050, 1800)]
  expect early_seal(coin(1200), clips) == (1, 900)
}

test "of two beds of the same layer, the nearer one holds the find" {
  clips = [
    clay(),
    flat(:silt(:gray_silt), 900, 950, 3000),
    flat(:silt(:marsh_clay), 1000, 1100, 4000),
  ]
  expect early_seal(coin(1200, height: 2400), clips) == (1, 900)
  expect early_seal(coin(1200, height: 2600), clips) is none
}

test "a find is adrift if its soil was dug away, or never laid" {
  channel = flat(:channel, 900, 950, 0, 4000, 6000)
  expect coin(800).dating(Section.finished([clay(), channel])) == :adrift
  expect coin(800).dating(Section.finished([])) == :adrift
}
