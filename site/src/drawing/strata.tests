import ../rules/column { Act }
import ../rules/sketches { Sketch, built, flat }

test "soil that's in only one of two columns is drawn as a wedge between its neighbors" {
  var left = Column(100), right = Column(200)
  left.lay(:marsh_clay, 500, Act { clip: 2, year: 800 })
  right.lay(:marsh_clay, 600, Act { clip: 2, year: 800 })
  right.lay(:first_bank, 900, Act { clip: 0, year: 850 })
  left.lay(:gray_silt, 1000, Act { clip: 1, year: 900 })
  right.lay(:gray_silt, 1100, Act { clip: 1, year: 900 })
  expect slabs_between(left, right).map(slab => (slab.clip, slab.top.left, slab.top.right))
    == [(2, 500, 600), (0, 500, 900), (1, 1000, 1100)]
}

test "a century of silt has four laminae inside it" {
  section = built([flat(:silt(:marsh_clay), 800, 900, 2000)])
  expect slabs_between(section.columns[0], section.columns[1]).map(slab => slab.laminae.size) == [4]
}

test "slabs tile the ground, and give each patch to the clip that laid it" (
  sketches: List<Sketch>,
  at: u8,
) {
  section = built(sketches.map(sketch => sketch.clip()))
  (left, right) = (section.columns[at % 240], section.columns[at % 240 + 1])
  slabs = slabs_between(left, right)

  var level = Level { left: left.rock, right: right.rock }
  for slab in slabs {
    expect slab.bottom == level and slab.top.left >= level.left and slab.top.right >= level.right
    level = slab.top
  }

  expect level == Level { left: left.surface(), right: right.surface() }
  for patch in left.patches {
    expect slabs.any(slab => {
      slab.clip == patch.laid.clip
        and slab.bottom.left <= patch.bottom
        and patch.top <= slab.top.left
    })
  }
}

test "a bed's path starts with the four corners of its first slab" {
  section = built([flat(:silt(:marsh_clay), 800, 900, 2000)])
  (left, right) = (section.columns[0], section.columns[1])
  scale = frame.scale_for(section.columns)
  corners = [
    scale.corner(0, left.surface()),
    scale.corner(1, right.surface()),
    scale.corner(1, right.rock),
    scale.corner(0, left.rock),
  ]
  area = strata_of(section.columns).beds[0].area
  expect area.starts_with("M{corners.join(" ")}Z") and area.bytes.count(byte => byte == 'Z') == 240
}
