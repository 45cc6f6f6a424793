import ../rules/sketches { built, flat }

test "a deposit that has all been cut away isn't taken for one that was never laid" {
  story = built([
    flat(:silt(:marsh_clay), 800, 900, 1500),
    flat(:silt(:gray_silt), 900, 950, 1000),
    flat(:wear, 1000, 1100, 0),
  ])
  expect effect_of(0, story, legends.invented).ends_with("of the section, and none of it survives.")
  expect effect_of(1, story, legends.invented)
    == "It lays nothing, because the ground is already above its line."
}
