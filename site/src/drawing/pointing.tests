import ../rules/surveys { bell }

// The finds crowd around one place, which may be at either end of the wall.
type Nearby = Int where -200 <= it <= 200
type Columns = Int where 20 <= it <= 240
type Third = left | middle | right

fn place_near(third: Third, offset: (Nearby, Nearby), scale: Scale) -> Point {
  scale.nearest(scale.length * Int(third) / 2 + offset.0, 2000 + offset.1)
}

fn crowd(third: Third, offsets: [(Nearby, Nearby)], scale: Scale) -> List<Find> {
  List.filled_by(offsets.size, at => {
    Find { ..bell(), name: "{at}", at: place_near(third, offsets[at], scale) }
  })
}

test "the middle of any marker names the last find that's drawn there" (
  columns: Columns,
  third: Third,
  offsets: List<(Nearby, Nearby)>,
) {
  scale = Scale { length: columns * 100 }
  finds = crowd(third, offsets, scale)
  for find in finds {
    middle = spot_of(find.at, scale)
    pointed = scale.point_at(F64(middle.x), F64(middle.y), 1200.0)
    expect find_near(pointed, finds, scale)
      == finds.last_where(other => spot_of(other.at, scale) == middle)
  }
}

test "any place names the find in reach whose marker is nearest, or the last of the nearest" (
  third: Third,
  offsets: List<(Nearby, Nearby)>,
  pointer: (Nearby, Nearby),
) {
  for length in [2000, 12_000, 24_000] {
    scale = Scale { length }
    (finds, pointed) = (crowd(third, offsets, scale), place_near(third, pointer, scale))

    // Distances are in hundredths of the picture's units, which is exact on these walls.
    var nearest: Find? = none, least = Int.max_value()
    for find in finds {
      if find_near(pointed, [find], scale) is none { continue }
      middle = spot_of(find.at, scale)
      across = middle.x * 100 - pointed.x * 120_000 / length
      down = middle.y * 100 - (45_000 - pointed.height * 8)
      if across * across + down * down <= least {
        (nearest, least) = (find, across * across + down * down)
      }
    }

    expect find_near(pointed, finds, scale) == nearest
  }
}

test "a find is in reach from 12.5 units to each side, and from 16 cm above or below" {
  scale = Scale { length: 12_000 }
  cases: [(Int, Int, Int, Bool)] = [
    (6000, 125, 160, true), (6000, -125, -160, true), (6000, 126, 0, false), (6000, 0, -161, false),
    (0, 0, 0, true), (0, 265, 0, true), (0, 266, 0, false), (12_000, -265, 0, true),
  ]
  for (x, right, up, is_named) in cases {
    find = Find { ..bell(), at: Point.nearest(x, 2000) }
    expect (find_near(Point.nearest(x + right, 2000 + up), [find], scale) == find) == is_named
  }
}
