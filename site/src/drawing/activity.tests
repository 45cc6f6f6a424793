import ../rules/clips { Finish }
import ../rules/sketches { built, flat }

test "water spreads past its line until a bank holds it back" {
  silt = flat(:silt(:gray_silt), 900, 1000, 1500, 4000, 6000)
  section = built([flat(:bank(:first_bank), 800, 850, 3000, 12_000, 13_000), silt], until: 900)
  water = water_for(silt, section)
  expect water[0]?.top == 1680 and water[80]?.top == 1680
  expect water[100..].all(band => band is none)
}

test "laborers stand where there's soil left to dig, and stay away if there's none" {
  channel = flat(:channel, 900, 950, 1000, 4000, 6000)
  places =
    work_places(channel, built([flat(:silt(:gray_silt), 800, 850, 1500), channel], until: 900), 3)
  expect places.size == 3 and places.all(place => 3000 < place.x < 7000 and place.height > 1450)
  expect work_places(channel, built([channel], until: 900), 3).is_empty()
}

test "only a channel that's called a flood is one, and its water stays over its cut" {
  channel = flat(:channel, 900, 950, 1000, 4000, 6000)
  names = ["Flood tears the bank", "The great flood, at last", "Floodgate is dug", ""]
  expect names.map(name => is_flood(Clip { ..channel, name })) == [true, true, false, false]
  expect not is_flood(Clip { ..channel, work: :wear, name: "Flood" })

  water = floodwater(channel, built([flat(:silt(:gray_silt), 800, 850, 1500), channel], until: 925))
  expect water[50] is not none and water[..25].all(band => band is none)
}

test "a cut has laborers or water where a millimeter is left above its line, and none once it's done" {
  finish = each(Finish.rippled, :exact)
  channel = flat(:channel, 900, 950, 1500)
  for (level, columns_left) in [(1501, 241), (1500, 0)] {
    section = built(
      [flat(:silt(:gray_silt), 800, 850, 2000), flat(:channel, 850, 855, level)],
      finish: finish,
    )
    expect work_places(channel, section, 241).size == columns_left
    expect floodwater(channel, section).count(band => band is not none) == columns_left
  }
}
