fn tips(places: [Spot], finds: [Spot] = []) -> List<(Int, Int)> {
  numbered = List.filled_by(places.size, index => (index + 1, places[index]))
  arranged(numbered, finds, :desktop).map(pin => (pin.tip.x, pin.tip.y))
}

test "a pin stands on its place, or else in the nearest spot that's free" {
  here = Spot { x: 600, y: 300 }
  expect tips([here], finds: [here]) == [(600, 300)]
  expect tips([here, here, here, here]) == [(600, 300), (570, 300), (630, 300), (600, 260)]
  expect tips([here], finds: [Spot { x: 600, y: 280 }]) == [(600, 280)]
  expect tips([Spot { x: 60, y: 60 }]) == [(60, 140)]
}

test "eighty pins on one place all find room, even on a phone" (at: Point, zoom: Zoom) {
  place = spot_of(at, Scale { length: 24_000 })
  expect arranged(List.filled_by(80, number => (number, place)), [], zoom).size == 80
}
