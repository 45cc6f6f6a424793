import ./sketches { Sketch, built, flat }

test "likeness counts soil that's missing, extra or of the wrong layer" {
  wall = built([flat(:silt(:marsh_clay), 800, 900, 2500)]).columns
  expect percent_alike(wall, wall) == 100
  expect percent_alike(built([]).columns, wall) == 0
  expect percent_alike(built([flat(:silt(:gray_silt), 800, 900, 2500)]).columns, wall) == 0

  // The rock averages 430 mm, so the lower of these has 1,070 mm of the wall's 2,070.
  lower = built([flat(:silt(:marsh_clay), 800, 900, 1500)]).columns
  expect (percent_alike(lower, wall), percent_alike(wall, lower)) == (51, 51)
}

test "the bands hold just the heights at which two columns differ" (
  ours: List<Sketch>,
  theirs: List<Sketch>,
  at: u8,
) {
  story = built(ours.map(sketch => sketch.clip())).columns
  expect percent_alike(story, story) == 100

  our = story[at % 241]
  their = built(theirs.map(sketch => sketch.clip())).columns[at % 241]
  bands = differences(our, their)
  for height in 0..5000 by 13 {
    expect bands.any(band => band.bottom <= height < band.top)
      == (our.patch_at(height)?.layer != their.patch_at(height)?.layer)
  }
}
