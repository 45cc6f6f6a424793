// The verdicts on measured trenches whose layers are thin, or whose sides are steep.
import test_tabs { css, open_tab }
import ./acting { add_clip, add_silt, enter_line, select, set_years }
import ./entering { edit_field, paste_rows, type_layer, type_line, type_trench, with_north_cut }
import ./reading { complaint, contact_rows, culprits, find_rows, fits, headlines, sheet_contacts }

with test_tabs

test "a thin layer seals what's under it from its first year, all along the wall" {
  set_time_limit(120s)
  tab = open_tab("/")
  type_trench(
    tab,
    [("Clay", "0, 1; 6, 1"), ("Ash", "0, 1.035; 6, 1.035"), ("Topsoil", "0, 2; 6, 2")],
    bedrock: "0, 0.5; 6, 0.5",
  )
  tab.click("Save")
  add_silt(tab, 3)
  for along in ["2", "0", "1.25", "4", "6"] {
    paste_rows(tab, ["Coin, 890, Clay, {along}, 0.8"])
    expect headlines(tab) == ["Clay is sealed 90 years too soon"]
    expect culprits(tab) == ["Clay settles", "Ash settles"]
    tab.click("Undo")
  }
}

test "the true story of a thin layer fits, whatever was added to the sheet and removed" {
  set_time_limit(120s)
  (clay, ash, blanks) = each(
    ("0, 1; 12, 1", "0, 1.03; 12, 1.03", 0),
    ("0, 1; 12, 1", "0, 1.03; 12, 1.03", 1),
    ("0, 1; 12, 1", "0, 1.03; 12, 1.03", 2),
    ("0, 1; 12, 1.6", "0, 1.02; 12, 1.62", 0),
  )

  tab = open_tab("/")
  type_trench(tab, [("Clay", clay)])
  for _ in 0..blanks {
    tab.click("Add a layer")
    tab.click("Remove layer 2")
  }

  type_layer(tab, 2, "Ash", ash)
  type_layer(tab, 3, "Topsoil", "0, 2; 12, 2")
  tab.click("Save")
  add_silt(tab, 3)
  expect headlines(tab) == [] and fits(tab)
  expect tab.texts(css(".likeness")) == ["Its finished section matches 100% of the wall."]
}

test "the true story of a steep pit fits, and the pit's sides are a doubtful contact" {
  set_time_limit(120s)
  tab = open_tab("/")
  type_trench(tab, [
    ("Clay", "0, 1.2; 4.9, 1.2, dug; 5, 1, dug; 6, 1, dug; 6.1, 1.2; 12, 1.2"),
    ("Sand", "0, 2; 4.9, 2, dug; 5, 1, dug; 6, 1, dug; 6.1, 2; 12, 2"),
    ("Pit fill", "4.9, 2; 6.1, 2"),
    ("Topsoil", "0, 2.5; 12, 2.5"),
  ])
  on_sheet = sheet_contacts(tab)
  can_mark = ["Clay", "Sand"].map(lower => tab.is_visible("Mark Pit fill fills a cut in {lower}"))
  tab.click("Save")
  add_silt(tab, 2)
  add_clip(tab, "A channel is dug")
  enter_line(tab, [
    ("Left end", "5"), ("Right end", "6"), ("Left level", "1"), ("Right level", "1"),
  ])
  add_silt(tab, 2)
  expect headlines(tab) == [] and fits(tab)
  expect on_sheet == [
    "Topsoil lies on Pit fill 1.1 m Firm",
    "Topsoil lies on Sand 10.8 m Firm",
    "Topsoil fills a cut in Sand 0.1 m Doubtful",
    "Pit fill fills a cut in Clay 1.1 m Firm",
    "Sand lies on Clay 10.8 m Firm",
    "Sand fills a cut in Clay 0.1 m Doubtful",
    "Clay lies on Bedrock 12.0 m Firm",
    "Pit fill fills a cut in Sand Doubtful",
  ]
  expect can_mark == [true, false]
  expect contact_rows(tab)[5..] == [
    "Topsoil fills a cut in Sand 0.1 m Doubtful",
    "Sand fills a cut in Clay 0.1 m Doubtful",
    "Pit fill fills a cut in Sand Doubtful",
  ]
}

test "silt may lie against an upright wall, but the wall may not stand on the silt" {
  set_time_limit(120s)
  tab = open_tab("/")
  type_trench(tab, [
    ("Clay", "0, 1; 12, 1"),
    ("Wall", "4, 2; 5, 2"),
    ("Silt", "0, 1.5; 12, 1.5"),
    ("Topsoil", "0, 2.5; 12, 2.5"),
  ])
  tab.click("Save")
  add_silt(tab, 1)
  add_clip(tab, "A bank is raised")
  add_silt(tab, 2)
  expect headlines(tab) == [] and fits(tab)
  expect contact_rows(tab).last() == "Silt lies on Wall Doubtful"

  select(tab, "Topsoil settles")
  set_years(tab, 1100, 1200)
  select(tab, "Wall is raised")
  set_years(tab, 1000, 1030)
  expect headlines(tab) == ["Wall never meets the clay", "Wall has a contact that nobody found"]
}

test "a thin layer on a slope keeps the layers on each side of it apart" {
  tab = open_tab("/")
  type_trench(tab, [
    ("Clay", "0, 1; 4, 1; 5, 2; 12, 2"),
    ("Ash", "0, 1.03; 4, 1.03; 5, 2.03; 12, 2.03"),
    ("Topsoil", "0, 2.5; 12, 2.5"),
  ])
  expect sheet_contacts(tab) == [
    "Topsoil lies on Ash 12.0 m Firm",
    "Ash lies on Clay 12.0 m Firm",
    "Clay lies on Bedrock 12.0 m Firm",
  ]
}

test "a contact that was marked firm loses its mark when its columns no longer have it" {
  set_time_limit(120s)
  tab = open_tab("/")
  type_trench(tab, [("Wall", "3, 1; 4, 2; 5, 2"), ("Silt", "0, 1.5; 12, 1.5")])
  tab.type("Mark Silt lies on Wall", "firm")
  type_line(tab, "Top of layer 1", "4, 2; 5, 2")
  expect sheet_contacts(tab).last() == "Silt lies on Wall Doubtful"
  tab.click("Save")
  tab.reload()
  tab.click(css("#contacts th button", text: "Length"))
  expect contact_rows(tab).has("Silt lies on Wall Doubtful")
}

test "a find on a slope needs a cover just if its own layer has one, and shows when that's laid" {
  set_time_limit(120s)
  tab = open_tab("/")
  type_trench(
    tab,
    [("Clay", "0, 1; 2, 3"), ("Ash", "0, 1.03; 2, 3.03"), ("Topsoil", "0, 4; 2, 4")],
    bedrock: "0, 0.5; 2, 0.5",
  )
  tab.click("Save")
  add_silt(tab, 3)

  // In their column, the pipe is below the ash, and the coin is above it.
  paste_rows(tab, ["Pipe, 900, Topsoil, 0.951, 1.99", "Coin, 750, Clay, 1.049, 2.04"])
  expect tab.is_visible("2 finds added") and fits(tab)
  for (year, shown) in [("750", 0), ("800", 1), ("950", 2)] {
    tab.type("Year", year)
    expect tab.count(css("#wall .find")) == shown
  }

  select(tab, "Topsoil settles")
  tab.click("Remove")
  expect headlines(tab) == ["Topsoil is missing"]
  select(tab, "Ash settles")
  tab.click("Remove")
  expect find_rows(tab)[1] == "Coin Clay 750 Contradicted: Left uncovered"
}

test "an edit that would leave a find at its layer's very end says so" {
  set_time_limit(120s)
  tab = with_north_cut()
  paste_rows(tab, ["Pin, 1150, Ditch fill, 4.349, 1.3"])
  edit_field(tab, "Top of layer 2", "4.32, 1.5; 8, 1.5")
  expect complaint(tab)
    == "The find “Pin”, 4.3 m along and 1.3 m up, would be too near the layer’s end."
}
