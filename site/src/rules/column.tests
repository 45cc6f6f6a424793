const clay_laid = Act { clip: 0, year: 800 }
const silt_laid = Act { clip: 1, year: 900 }
const digging = Act { clip: 2, year: 1000 }

// Rock to 100, clay to 500 and silt to 900.
fn clay_and_silt() -> Column {
  var column = Column(100)
  column.lay(:marsh_clay, 500, clay_laid)
  column.lay(:gray_silt, 900, silt_laid)
  column
}

test "a boundary belongs to the soil above it, and neither rock nor air is soil" {
  column = clay_and_silt()
  expect [99, 100, 499, 500, 899, 900].map(height => column.patch_at(height)?.laid)
    == [none, clay_laid, clay_laid, silt_laid, silt_laid, none]
}

test "soil is sealed by another layer, and not by more of its own" {
  var column = clay_and_silt()
  column.lay(:gray_silt, 950, Act { clip: 1, year: 905 })
  expect column.patches.map(patch => patch.sealed) == [silt_laid, none, none]

  sand_laid = Act { clip: 3, year: 1100 }
  column.lay(:channel_sand, 1200, sand_laid)
  expect column.patches.map(patch => patch.sealed) == [silt_laid, sand_laid, sand_laid, none]
}

test "a cut takes whole patches and part of one, and accounts for them" {
  var column = clay_and_silt()
  column.cut(300, :dug, digging)
  expect column.patches.map(patch => (patch.top, patch.face, patch.scar)) == [(300, :dug, digging)]
  expect column.losses.map(loss => (loss.layer, loss.bottom, loss.top))
    == [(:gray_silt, 500, 900), (:marsh_clay, 300, 500)]
}

test "a cut that stops at a boundary scars the soil below, and takes none of it" {
  var column = clay_and_silt()
  column.cut(500, :worn, digging)
  expect column.patches.map(patch => (patch.top, patch.face)) == [(500, :worn)]
  expect column.losses.size == 1
}

test "soil that's laid bare and covered again keeps its first sealing" {
  var column = clay_and_silt()
  column.cut(300, :dug, digging)
  column.lay(:channel_sand, 700, Act { clip: 3, year: 1100 })
  expect column.patches[0].sealed == silt_laid
}
