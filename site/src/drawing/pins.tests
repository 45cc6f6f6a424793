fn tips(places: [Spot], finds: [Spot] = []) -> List<(Int, Int)> {
  numbered = List.filled_by(places.size, index => (index + 1, places[index]))
  arranged(numbered, finds, :desktop).map(pin => (pin.tip.x, pin.tip.y))
}

test "a pin stands on its place, or else in the nearest spot that's free" {
  here = Spot { x: 600, y: 300 }
  expect tips([here], finds: [here]) == [(600, 300)]
  expect tips([here, here, here, here]) == [(600, 300), (570, 300), (630, 300), (600, 260)]
  expect tips([here], finds: [Spot { x: 600, y: 280 }]) == [(600, 280)]
  expect tips([Spot { x: 60, y: 60 }]) == [(60, 140)]
}

test "a pin keeps clear of a year by one unit less than another year does" {
  find = Spot { x: 600, y: 200 }
  for (y, stays) in [(211, true), (212, false), (265, false), (266, true)] {
    expect (y, tips([Spot { x: 600, y }], finds: [find]) == [(600, y)]) == (y, stays)
  }
}

// On a phone, at least 162 spots are clear of the caption, and a pin rules out three at most.
test "54 pins on one place all find room, even on a phone" (at: Point, zoom: Zoom) {
  place = spot_of(at, Scale { length: 24_000 })
  expect arranged(List.filled_by(54, number => (number, place)), [], zoom).size == 54
}

test "when a phone's picture is full, it's the last pins that are left out" {
  place = spot_of(Point { x: 0, height: 907 }, Scale { length: 24_000 })
  standing = arranged(List.filled_by(80, number => (number, place)), [], :phone)
  expect standing.map(pin => pin.number) == List.filled_by(76, number => number)
}

// Takes each find's x, y and year, and returns the positions of those whose years are shown.
fn shown(places: [(Int, Int, FindYear)], zoom: Zoom = :desktop) -> List<Size> {
  markers = List.filled_by(places.size, find => {
    (x, y, made) = places[find]
    Marker { find, spot: Spot { x, y }, made }
  })

  dated(markers, zoom).map(marker => marker.find)
}

test "a year gives way to a later one that's shown, but not to one that's left out" {
  expect shown([]) == []
  expect shown([(100, 50, 1000), (160, 50, 1200), (130, 50, 1100)]) == [1, 0]
  expect shown([(100, 50, 1000), (160, 50, 1100), (130, 50, 1200)]) == [2]
  expect shown([(100, 50, 1000), (110, 50, 1000)]) == [0]
}

test "years may just touch, and take more room if they're long, or on a phone" {
  expect shown([(100, 50, 1200), (138, 50, 1100), (100, 68, 1000)]) == [0, 1, 2]
  expect shown([(100, 50, 1200), (137, 50, 1100), (100, 67, 1000)]) == [0]
  expect shown([(100, 50, 999), (130, 50, 900)]) == [0, 1]
  expect shown([(100, 50, 1200), (171, 50, 1100), (172, 50, 1000)], zoom: :phone) == [0, 2]
}

test "a marker that lies on a year is drawn before it, and the others keep their order" {
  markers = List.filled_by(5, find => {
    Marker { find, spot: Spot { x: 100, y: [300, 50, 74, 98, 400][find] }, made: 1000 }
  })

  drawn = in_drawing_order(markers, dated(markers, :desktop), :desktop)
  expect drawn.map(marker => marker.find) == [3, 2, 0, 1, 4]
}
