import ./legends

fn line(left: Along, left_height: Height, right: Along, right_height: Height) -> Line {
  Line {
    left: Point { x: left, height: left_height },
    right: Point { x: right, height: right_height },
  }
}

test "a span stops at the ends of the timeline, and is never shorter than a step" {
  span = Span { start: 900, end: 1000 }
  expect span.moved(:whole, 3) == Span { start: 915, end: 1015 }
  expect span.moved(:whole, -100) == Span { start: 700, end: 800 }
  expect span.moved(:whole, 500) == Span { start: 1600, end: 1700 }
  expect span.moved(:start, 100) == Span { start: 995, end: 1000 }
  expect span.moved(:end, -100) == Span { start: 900, end: 905 }
}

test "a line keeps its shape at the wall's edge, and its ends can't cross" {
  tilted = line(1000, 500, 3000, 900)
  expect tilted.moved(:whole, -5000, -5000) == line(0, 0, 2000, 400)
  expect tilted.moved(:whole, 50_000, 50_000) == line(22_000, 4600, 24_000, 5000)
  expect tilted.moved(:start, 9000, 100) == line(3000, 600, 3000, 900)
  expect tilted.moved(:end, -9000, -100) == line(1000, 500, 1000, 800)
}

test "a target follows the line, and then falls for a deposit and rises for a cut" {
  span = Span { start: 900, end: 1000 }
  bank = Clip { work: :bank(:first_bank), span, line: line(10_000, 2000, 14_000, 3000) }
  channel = Clip { ..bank, work: :channel }

  // The ripple is at most 31 mm.
  expect (bank.target(11_000, :rippled) - 2250).abs() <= 31
  expect (channel.target(13_000, :rippled) - 2750).abs() <= 31

  // 800 mm past the end is eased to 400 mm.
  expect (bank.target(9200, :rippled) - 1780).abs() <= 31
  expect (channel.target(14_800, :rippled) - 3360).abs() <= 31
  expect bank.target(0, :rippled) == 0 and channel.target(0, :rippled) == 5000
}

test "an end that's typed onto the other end moves the whole span" {
  span = Span { start: 900, end: 1000 }
  expect span.starting_in(995) == Span { start: 995, end: 1000 }
  expect span.starting_in(1000) == Span { start: 1000, end: 1100 }
  expect span.ending_in(905) == Span { start: 900, end: 905 }
  expect span.ending_in(900) == Span { start: 800, end: 900 }
}

test "a change of layer never changes the kind of work" (work: Work, layer: Layer) {
  expect work.laying(layer).kind() == work.kind()
  expect work.laying(layer).layer() == if work.is_cut() { none } else { some(layer) }
}

test "a target is within the ripple of any line, and slopes away as its kind of work does" (
  work: Work,
  one: Point,
  other: Point,
  x: Along,
) {
  (left, right) = if one.x <= other.x { (one, other) } else { (other, one) }
  clip = Clip { work, span: Span { start: 900, end: 1000 }, line: Line { left, right } }
  if left.x < x < right.x {
    part = F64(x - left.x) / F64(right.x - left.x)
    wanted = F64(left.height) * (1.0 - part) + F64(right.height) * part
    expect (F64(clip.target(x, :rippled)) - wanted).abs() <= 32.5
  }

  // 3,550 mm past the end is eased to 3,000 mm.
  level = if work.is_cut() { 1000 } else { 4000 }
  short = Clip { ..clip, line: line(10_000, level, 12_000, level) }
  wanted_past_end = match work {
    :silt(_) => 2950
    :bank(_) => 2350
    :channel => 3700
    :wear => 1660
  }

  for past_end in [6450, 15_550] {
    expect (short.target(past_end, :rippled) - wanted_past_end).abs() <= 32
  }
}

test "a layer with a huge id still has its line" {
  work = Work.bank(:own(1_429_714_167_419_197))
  bank = Clip { work, span: Span { start: 900, end: 1000 }, line: line(0, 2000, 4000, 2000) }
  expect bank.target(1000, :exact) == 2000
}

test "in a measured trench, a clip slopes past its ends as it does elsewhere, but has no ripple" {
  cases: [(Work, List<Int>)] = [
    (:silt(:own(1)), [0, -63, -198, -521]),
    (:bank(:own(2)), [0, -100, -311, -818]),
    (:channel, [0, 163, 510, 1339]),
    (:wear, [0, 40, 125, 327]),
  ]
  for (work, rises) in cases {
    clip = Clip { work, span: Span { start: 900, end: 1000 }, line: line(4000, 2000, 8000, 3000) }
    expect [0, 500, 1000, 2000].map(past => clip.target(4000 - past, :exact) - 2000) == rises
    expect [0, 500, 1000, 2000].map(past => clip.target(8000 + past, :exact) - 3000) == rises
  }
}

// Saved stories were judged on these heights.
test "each invented layer keeps its ripple, and a rippled line isn't rounded to the nearest" {
  span = Span { start: 900, end: 1000 }
  channel = Clip { work: :channel, span, line: line(0, 2000, 3000, 3000) }
  expect legends.invented.entries.map(entry => entry.layer) == rippled_layers
  silts = legends.invented.entries.map(entry => Clip { ..channel, work: :silt(entry.layer) })
  expect silts.map(silt => silt.target(2000, :rippled))
    == [2689, 2653, 2681, 2689, 2653, 2682, 2689, 2653, 2682, 2688, 2653]

  // The line is at 2,666.7 mm here, and a channel's ripple is all but nothing.
  expect (channel.target(2000, :rippled), channel.target(2000, :exact)) == (2666, 2667)
}
