// Finds that the measured lines put in one layer, and their nearest column in another.
import test_tabs { css, open_tab }
import ../acting { add_silt, downloaded, open_file, select }
import ../entering { edit_field, paste_rows, type_trench, with_north_cut, with_story }
import ../reading { complaint, find_rows, fits, headlines, open_trench_title, trench_titles }

with test_tabs

test "a find that's just inside a sloping side is added, judged, kept and shared" {
  set_time_limit(120s)
  judged: List<Text> = ["Pin Ditch fill 1150 Sealed in 1200", "Coin Ditch fill 900 Sealed in 1200"]
  tab = with_story()
  paste_rows(tab, ["Pin, 1150, Ditch fill, 4.349, 1.3", "Coin, 900, Ditch fill, 4.54, 1.19"])
  expect complaint(tab) == "" and tab.is_visible("2 finds added")
  expect find_rows(tab) == judged and fits(tab)
  tab.reload()
  expect find_rows(tab) == judged and fits(tab)
  edit_field(tab, "Title", "South cut")
  expect open_trench_title(tab) == "South cut" and find_rows(tab) == judged and fits(tab)

  theirs = open_tab("/", browser: "friend")
  open_file(theirs, "cut.json", downloaded(tab))
  expect find_rows(theirs) == judged and fits(theirs)
}

test "a place near a side is taken as its column or its lines have it, but not at a layer's very end" {
  set_time_limit(120s)
  tab = with_story()
  paste_rows(tab, ["Bead, 900, Blue clay, 4.349, 1.3"])
  expect tab.is_visible("1 find added")
  for (row, why) in [
    ("Ditch fill, 4.349, 1.28", "isn’t in the ditch fill. The wall has the blue clay there."),
    ("Topsoil, 3, 2.5", "isn’t in the topsoil. The wall has no soil there."),
    (
      "Ditch fill, 4.045, 1.49",
      "is too near the layer’s end. The nearest 10 cm column has none of the ditch fill.",
    ),
  ] {
    paste_rows(tab, ["Nail, 900, {row}"])
    expect complaint(tab) == "Row 1: that place {why}"
    tab.click("Cancel")
  }
}

test "a find on a slope needs a cover just if its own layer has one, and shows when that's laid" {
  set_time_limit(120s)
  tab = open_tab("/")
  type_trench(
    tab,
    [("Clay", "0, 1; 2, 3"), ("Ash", "0, 1.03; 2, 3.03"), ("Topsoil", "0, 4; 2, 4")],
    bedrock: "0, 0.5; 2, 0.5",
  )
  tab.click("Save")
  add_silt(tab, 3)

  // In their column, the pipe is below the ash, and the coin is above it.
  paste_rows(tab, ["Pipe, 900, Topsoil, 0.951, 1.99", "Coin, 750, Clay, 1.049, 2.04"])
  expect tab.is_visible("2 finds added") and fits(tab)
  for (year, shown) in [("750", 0), ("800", 1), ("950", 2)] {
    tab.type("Year", year)
    expect tab.count(css("#wall .find")) == shown
  }

  select(tab, "Topsoil settles")
  tab.click("Remove")
  expect headlines(tab) == ["Topsoil is missing"]
  select(tab, "Ash settles")
  tab.click("Remove")
  expect find_rows(tab)[1] == "Coin Clay 750 Contradicted: Left uncovered"
}

test "an edit that would leave a find at its layer's very end says so" {
  set_time_limit(120s)
  tab = with_north_cut()
  paste_rows(tab, ["Pin, 1150, Ditch fill, 4.349, 1.3"])
  edit_field(tab, "Top of layer 2", "4.32, 1.5; 8, 1.5")
  expect complaint(tab)
    == "The find “Pin”, 4.3 m along and 1.3 m up, would be too near the layer’s end."
}

test "a file is refused for a find that's too near its layer's end, or outside it, and says which" {
  set_time_limit(120s)
  (moved, why) = each(
    (`"x":4045,"height":1490`, "4.0 m along and 1.5 m up, would be too near the layer’s end."),
    (`"x":4349,"height":1280`, "4.3 m along and 1.3 m up, would be outside its layer."),
  )

  tab = with_north_cut()
  paste_rows(tab, ["Pin, 1150, Ditch fill, 4.349, 1.3"])
  open_file(tab, "cut.json", downloaded(tab).replace(`"x":4349,"height":1300`, moved))
  expect tab.is_visible("cut.json wasn’t opened. The find “Pin”, {why}")
  expect trench_titles(tab)[3..] == ["North cut"]
}
