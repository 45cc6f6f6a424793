import ./surveys { bell, bell_row, clay, fill, north_cut, topsoil }
import ./walls

fn in_north_cut(text: Str) -> List<Find> {
  read_register(text, north_cut().legend().entries, :measured(north_cut()))
}

fn fault_in(text: Str) -> RegisterFault? {
  _ = in_north_cut(text) catch fault { return fault }
  none
}

test "each row gives a find, in the layer of that name whatever its case" {
  rows = [bell_row, "Glass bead, 850, blue clay, 2.35, 1.04", "Clay pipe, 1620, TOPSOIL, 10, 2.2"]
  expect in_north_cut(rows.join("\n")) == [
    bell(),
    Find { name: "Glass bead", layer: clay, at: Point { x: 2350, height: 1040 }, made: 850 },
    Find { name: "Clay pipe", layer: topsoil, at: Point { x: 10_000, height: 2200 }, made: 1620 },
  ]
}

test "case is ignored in any alphabet" {
  var survey = north_cut()
  survey.strata[1].name = "Fossé"
  row = "Bronze bell, 1150, FOSSÉ, 6, 1.2"
  expect read_register(row, survey.legend().entries, :measured(survey)) == [bell()]
}

test "a row with a tab is split at tabs alone, whatever the other rows have" {
  expect in_north_cut("Jar, rim sherd\t1100\tDitch fill\t5.5\t1.3004\n{bell_row}") == [
    Find { name: "Jar, rim sherd", layer: fill, at: Point { x: 5500, height: 1300 }, made: 1100 },
    bell(),
  ]
}

test "spaces around a cell are dropped, and blank rows are skipped" {
  for separator in [",", "\t", " \t ", "\u{a0},\u{a0}"] {
    row = bell_row.replace(", ", separator)
    expect in_north_cut("\n \r\n {row} \r\n\t\t\t\t\r\n,,,,\n") == [bell()]
  }

  for blank in ["", "\n", " \n\t\n, ,"] { expect fault_in(blank) == :empty }
}

test "a name, a year and a place may each be on its limit" {
  for row in [
    "{"é".repeat(40)}, 1, Blue clay, 0, 0.5",
    "X, 1700, Topsoil, 12, 2.499",
    "X, 900, Topsoil, 2, 1.4996",
    "X, 900, Blue clay, 4.049, 1.499",
    "X, 900, Ditch fill, 4.349, 1.291",
  ] {
    expect (row, fault_in(row) is none) == (row, true)
  }
}

test "the first bad row is reported, by its place in what was pasted" {
  for (row, fault) in [
    ("Coin, 900, Blue clay, 2", RowFault.wrong_shape),
    ("Jar, rim, 900, Blue clay, 2, 1", :wrong_shape),
    ("Coin\t900, Blue clay, 2, 1", :wrong_shape),
    (", 900, Blue clay, 2, 1", :bad_name(:blank)),
    ("\t900\tBlue clay\t2\t1", :bad_name(:blank)),
    ("\u{200b}, 900, Blue clay, 2, 1", :bad_name(:blank)),
    ("{"x".repeat(41)}, 900, Blue clay, 2, 1", :bad_name(:too_long)),
    ("Coin, 1701, Blue clay, 2, 1", :bad_year),
    ("Coin, 0, Blue clay, 2, 1", :bad_year),
    ("Coin, 900.5, Blue clay, 2, 1", :bad_year),
    ("Coin, , Blue clay, 2, 1", :bad_year),
    ("Coin, 900, Granite, 2, 1", :unknown_layer),
    ("Coin, 900, Bedrock, 2, 0.2", :unknown_layer),
    ("Coin, 900, Blue clay, two, 1", :bad_distance),
    ("Coin, 900, Blue clay, -1, 1", :bad_distance),
    ("Coin\t900\tBlue clay\t2,5\t1", :bad_distance),
    ("Coin, 900, Blue clay, 2, 5.001", :bad_height),
    ("Coin\t900\tBlue clay\t2\t", :bad_height),
    ("Coin, 900, Blue clay, 2, 1.5", :misplaced(clay, :outside(topsoil))),
    ("Coin, 900, Blue clay, 4.05, 1.499", :misplaced(clay, :outside(fill))),
    ("Coin, 900, Ditch fill, 4.349, 1.29", :misplaced(fill, :outside(clay))),
    ("Coin, 900, Ditch fill, 4.045, 1.49", :misplaced(fill, :near_end)),
    ("Coin, 900, Ditch fill, 4.02, 1.495", :misplaced(fill, :outside(clay))),
    ("Coin, 900, Blue clay, 2, 0.499", :misplaced(clay, :outside(none))),
    ("Coin, 900, Topsoil, 2, 2.5", :misplaced(topsoil, :outside(none))),
    ("Coin, 900, Topsoil, 12.001, 2", :misplaced(topsoil, :outside(none))),
    ("Coin, 900, Topsoil, 24, 2", :misplaced(topsoil, :outside(none))),
  ] {
    expect (row, fault_in("{bell_row}\n\n{row}\nWorse"))
      == (row, some(RegisterFault.in_row(3, fault)))
  }
}

test "there may be 250 rows, counting those that repeat but not the blank ones" {
  full = "{bell_row}\n\n".repeat(250)
  expect in_north_cut(full).size == 250
  expect fault_in(full + bell_row) == :in_row(501, :one_too_many)
  expect fault_in("Coin\n" + full) == :in_row(1, :wrong_shape)
}

test "any place is taken for a layer that holds it, and for no other" (at: Point) {
  survey = north_cut()
  for stratum in survey.strata {
    find = Find { ..bell(), layer: stratum.layer(), at }
    row = "Bronze bell, 1150, {stratum.name}, {at.x}e-3, {at.height}e-3"
    if survey.holds(find) {
      expect in_north_cut(row) == [find]
    } else {
      there = walls.soil_at(at, survey.wall())?.layer
      why: RowFault = if survey.lines_hold(find) {
        :misplaced(find.layer, :near_end)
      } else {
        :misplaced(find.layer, :outside(there))
      }

      expect fault_in(row) == :in_row(1, why)
    }
  }
}
