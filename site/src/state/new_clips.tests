import ../rules/surveys { clay, fill, north_cut, north_cut_story, topsoil }

test "a clip of any kind can be added to any trench, at any time" (
  kind: WorkKind,
  trench: Invented,
  year: Year,
) {
  expect new_clip(kind, :invented(trench), invented.bedrock(), [], year).work.kind() == kind
}

fn added_to(story: [Clip], kind: WorkKind) -> Clip {
  new_clip(kind, :own(north_cut()), List.filled(121, 500), story, 1700)
}

test "a deposit in a measured trench takes the oldest layer that's lacking, or else the newest" {
  story = north_cut_story()
  cases: [(List<Clip>, Layer, Line)] = [
    ([], clay, story[0].line),
    (story[1..], clay, story[0].line),
    ([story[0], story[3]], fill, story[2].line),
    (story, topsoil, story[3].line),
  ]
  for (clips, layer, line) in cases {
    (silt, bank) = (added_to(clips, :silt), added_to(clips, :bank))
    expect (silt.work, silt.line, bank.work, bank.line) == (:silt(layer), line, :bank(layer), line)
  }
}

test "a cut starts out on a short wall, in its middle" {
  (channel, wear) = (added_to(north_cut_story(), :channel), added_to(north_cut_story(), :wear))
  expect (channel.line.left.x, channel.line.right.x) == (5250, 6750)
  expect (wear.line.left.x, wear.line.right.x) == (0, 12_000)
  expect wear.line.left.height == 2100
}

test "a cut in a measured trench starts from the exact floor that an earlier cut left" {
  // The ditch's floor is at 0.9 m, and new wear goes 0.4 m down.
  expect added_to(north_cut_story()[..2], :wear).line.left.height == 500
}
