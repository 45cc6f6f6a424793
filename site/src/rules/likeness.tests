import ./sketches { Sketch, flat }

test "likeness counts soil that's missing, extra or of the wrong layer" {
  wall = Section.finished([flat(:silt(:marsh_clay), 800, 900, 2500)])
  expect percent_alike(wall, wall) == 100
  expect percent_alike(Section.finished([]), wall) == 0
  expect percent_alike(Section.finished([flat(:silt(:gray_silt), 800, 900, 2500)]), wall) == 0

  // The rock averages 430 mm, so the lower of these has 1,070 mm of the wall's 2,070.
  lower = Section.finished([flat(:silt(:marsh_clay), 800, 900, 1500)])
  expect (percent_alike(lower, wall), percent_alike(wall, lower)) == (51, 51)
}

test "the bands hold just the heights at which two columns differ" (
  ours: List<Sketch>,
  theirs: List<Sketch>,
  at: u8,
) {
  story = Section.finished(ours.map(sketch => sketch.clip()))
  expect percent_alike(story, story) == 100

  our = story.columns[at % 241]
  their = Section.finished(theirs.map(sketch => sketch.clip())).columns[at % 241]
  bands = differences(our, their)
  for height in 0..5000 by 13 {
    expect bands.any(band => band.bottom <= height < band.top)
      == (our.patch_at(height)?.layer != their.patch_at(height)?.layer)
  }
}
