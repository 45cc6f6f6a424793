// The contacts and verdicts of a measured trench that has a layer of only a few centimeters.
import test_tabs { css, open_tab }
import ../acting { add_silt, use_story_menu }
import ../entering { paste_rows, type_layer, type_trench }
import ../reading { culprits, fits, headlines, sheet_contacts }

with test_tabs

test "a thin layer seals what's under it from its first year, all along the wall" {
  set_time_limit(120s)
  tab = open_tab("/")
  type_trench(
    tab,
    [("Clay", "0, 1; 6, 1"), ("Ash", "0, 1.035; 6, 1.035"), ("Topsoil", "0, 2; 6, 2")],
    bedrock: "0, 0.5; 6, 0.5",
  )
  tab.click("Save")
  add_silt(tab, 3)
  for along in ["2", "0", "1.25", "4", "6"] {
    paste_rows(tab, ["Coin, 890, Clay, {along}, 0.8"])
    expect headlines(tab) == ["Clay is sealed 90 years too soon"]
    expect culprits(tab) == ["Clay settles", "Ash settles"]
    tab.click("Undo")
  }
}

test "the true story of a thin layer fits, whatever was added to the sheet and removed" {
  set_time_limit(120s)
  (clay, ash, blanks) = each(
    ("0, 1; 12, 1", "0, 1.03; 12, 1.03", 0),
    ("0, 1; 12, 1", "0, 1.03; 12, 1.03", 1),
    ("0, 1; 12, 1", "0, 1.03; 12, 1.03", 2),
    ("0, 1; 12, 1.6", "0, 1.02; 12, 1.62", 0),
  )

  tab = open_tab("/")
  type_trench(tab, [("Clay", clay)])
  for _ in 0..blanks {
    tab.click("Add a layer")
    tab.click("Remove layer 2")
  }

  type_layer(tab, 2, "Ash", ash)
  type_layer(tab, 3, "Topsoil", "0, 2; 12, 2")
  tab.click("Save")
  add_silt(tab, 3)
  expect headlines(tab) == [] and fits(tab)
  expect tab.texts(css(".likeness")) == ["Its finished section matches 100% of the wall."]
}

test "a thin layer on a slope keeps the layers on each side of it apart" {
  tab = open_tab("/")
  type_trench(tab, [
    ("Clay", "0, 1; 4, 1; 5, 2; 12, 2"),
    ("Ash", "0, 1.03; 4, 1.03; 5, 2.03; 12, 2.03"),
    ("Topsoil", "0, 2.5; 12, 2.5"),
  ])
  expect sheet_contacts(tab) == [
    "Topsoil lies on Ash 12.0 m Firm",
    "Ash lies on Clay 12.0 m Firm",
    "Clay lies on Bedrock 12.0 m Firm",
  ]
}

test "the true story of a layer of 2 cm fits in its tab, whether or not that's open" {
  set_time_limit(120s)
  tab = open_tab("/")
  type_trench(tab, [("Ash", "0, 0.52; 12, 0.52"), ("Topsoil", "0, 2; 12, 2")])
  tab.click("Save")
  add_silt(tab, 2)
  use_story_menu(tab, "Make a copy")
  expect tab.texts(css(".score")) == ["fits", "fits"]
}
