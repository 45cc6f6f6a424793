import ../rules/column { Act }

test "a gap in the bands parts a ribbon in two" {
  band = Band { bottom: 0, top: 1000 }
  scale = Scale { length: 24_000 }
  expect ribbon([band, band, none, band], scale)
    == "M0 370.0 5 370.0 5 450.0 0 450.0ZM15 370.0 15 450.0Z"
  expect ribbon([none, none], scale) == ""
}

test "a ghost has just what its own cut took from its own layer" {
  var column = Column(100)
  column.lay(:marsh_clay, 500, Act { clip: 0, year: 800 })
  column.lay(:gray_silt, 900, Act { clip: 1, year: 900 })
  column.cut(800, :worn, Act { clip: 2, year: 1000 })
  column.cut(600, :dug, Act { clip: 3, year: 1100 })
  column.cut(300, :dug, Act { clip: 3, year: 1105 })
  expect lost_band(column, 3, :gray_silt) == Band { bottom: 500, top: 800 }
  expect lost_band(column, 3, :marsh_clay) == Band { bottom: 300, top: 500 }
  expect lost_band(column, 2, :marsh_clay) is none
}
