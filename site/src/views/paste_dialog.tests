import test_tabs { css, open_tab }
import ../acting { add_clip, downloaded, enter_line, open_file, set_years, use_story_menu }
import ../entering { edit_field, paste_rows, two_tabs, type_bell, with_north_cut, with_story }
import ../reading { complaint, culprits, find_rows, fits, headlines }
import ../rules/surveys { bell_row }

with test_tabs

const three_rows = """
  Bronze bell, 1150, Ditch fill, 6, 1.2
  Glass bead, 850, blue clay, 2.35, 1.04
  Clay pipe, 1620, TOPSOIL, 10, 2.2
  """

const listed: List<Text> = [
  "Clay pipe Topsoil 1620 Never sealed",
  "Bronze bell Ditch fill 1150 Sealed in 1200",
  "Glass bead Blue clay 850 Sealed in 1200",
]

test "a register's finds are added and judged, as one Undo" {
  set_time_limit(120s)
  tab = with_story()
  paste_rows(tab, [three_rows])
  expect tab.is_visible("3 finds added") and not tab.is_visible("Add to the record")
  expect find_rows(tab) == listed and fits(tab)
  tab.click("Undo")
  expect find_rows(tab) == [] and fits(tab)
  tab.click("Redo")
  expect find_rows(tab) == listed
}

test "pasting a register again adds only what's new in it, once" {
  set_time_limit(120s)
  tab = with_story()
  paste_rows(tab, [three_rows])
  nail = "Iron nail, 1040, Blue clay, 6, 0.7"
  paste_rows(tab, [three_rows, nail, nail])
  expect tab.is_visible("1 find added, 4 already recorded")
  expect headlines(tab) == ["Blue clay is sealed 40 years too soon"]
  expect culprits(tab) == ["Blue clay settles", "Ditch fill settles"]
  tab.click("Remove Iron nail")
  expect find_rows(tab) == listed and fits(tab)
}

test "a find is the same to the millimeter, here and in a friend's copy of the trench" {
  set_time_limit(120s)
  jar = "Jar, rim sherd\t1100\tDitch fill\t5.5\t1.3"
  mine = with_story()
  paste_rows(mine, ["{jar}004"])
  expect mine.is_visible("1 find added")
  expect find_rows(mine) == ["Jar, rim sherd Ditch fill 1100 Sealed in 1200"]
  paste_rows(mine, [jar])
  expect mine.is_visible("0 finds added, 1 already recorded")
  mine.click("Undo")
  expect find_rows(mine) == []
  mine.click("Redo")

  theirs = open_tab("/", browser: "friend")
  open_file(theirs, "cut.json", downloaded(mine))
  expect find_rows(theirs) == find_rows(mine)
  paste_rows(theirs, [jar])
  expect theirs.is_visible("0 finds added, 1 already recorded")
    and find_rows(theirs) == find_rows(mine)
}

test "one bad row keeps them all out, and stays in the box to be mended" {
  set_time_limit(120s)
  tab = with_story()
  saved = tab.stored(:local, "notebook")
  paste_rows(tab, [])
  expect complaint(tab) == "Paste at least one row."
  for (row, why) in [
    (
      "Coin, 900, Blue clay, 2",
      "a row has five cells: what was found, its year, its layer, meters along and height.",
    ),
    (", 900, Blue clay, 2, 1", "say what was found."),
    ("{"x".repeat(41)}, 900, Blue clay, 2, 1", "the find’s name is over 40 characters."),
    ("Coin, 1701, Blue clay, 2, 1", "give a year from 1 to 1700."),
    ("Coin, 900, Granite, 2, 1", "this trench has no layer of that name."),
    ("Coin, 900, Blue clay, two, 1", "meters along must be a number from 0 to 24."),
    ("Coin, 900, Blue clay, 2, 6", "the height must be a number from 0 to 5."),
    (
      "Coin, 900, Blue clay, 2, 2",
      "that place isn’t in the blue clay. The wall has the topsoil there.",
    ),
    (
      "Coin, 900, Blue clay, 13, 1",
      "that place isn’t in the blue clay. The wall has no soil there.",
    ),
  ] {
    text = "{three_rows}\n\n{row}"
    tab.type("Rows from your register", text)
    expect complaint(tab) == ""
    tab.click("Add to the record")
    expect complaint(tab) == "Row 5: {why}" and tab.value("Rows from your register") == text
    expect find_rows(tab) == [] and tab.stored(:local, "notebook") == saved
  }

  tab.type("Rows from your register", three_rows)
  tab.click("Add to the record")
  expect find_rows(tab) == listed
}

test "an invented trench takes pasted finds beside its own, and keeps them" {
  set_time_limit(120s)
  tab = open_tab("/")
  tab.click("The sluice")
  in_sluice = find_rows(tab)
  tab.click("The east bank")
  use_story_menu(tab, "Show a story that fits")
  paste_rows(tab, [
    "Iron key, 1250, Gray silt, 2, 1.8",
    "Celadon dish, 1220, Channel sand, 6.2, 1.7",
    "Shell bangle, 900, Marsh clay, 12, 0.9",
  ])
  expect tab.is_visible("2 finds added, 1 already recorded")
  for _ in 0..2 {
    expect headlines(tab) == ["Gray silt is sealed 60 years too soon"]
    expect find_rows(tab).size == 8
      and find_rows(tab).has("Shell bangle Marsh clay 900 Sealed in 910")
    expect tab.is_visible("Remove Iron key") and not tab.is_visible("Remove Celadon dish")
    tab.reload()
  }

  tab.click("The sluice")
  expect find_rows(tab) == in_sluice
}

test "a long register is listed a page at a time, and undoing it leaves no empty page" {
  set_time_limit(120s)
  tab = open_tab("/")
  paste_rows(tab, List.filled_by(25, at => "Bead {at}, {700 + at}, Marsh clay, 12, 0.9"))
  tab.click("Next page")
  expect find_rows(tab).size == 6 and find_rows(tab)[5] == "Bead 0 Marsh clay 700 Sealed in 860"
  tab.click("Remove Bead 3")
  expect find_rows(tab).size == 5 and not tab.is_visible("Remove Bead 3")
  for _ in 0..2 { tab.click("Undo") }
  expect find_rows(tab).size == 6 and find_rows(tab)[0].starts_with("Clay tobacco pipe")
}

test "a name with a capital inside it is kept in sentences, and is still matched in any case" {
  set_time_limit(120s)
  tab = with_story()
  add_clip(tab, "Silt settles")
  tab.type("Layer", "Ditch fill")
  set_years(tab, 1500, 1550)
  enter_line(tab, [
    ("Left end", "11"), ("Right end", "12"), ("Left level", "2.8"), ("Right level", "2.8"),
  ])
  expect headlines(tab) == ["Topsoil is under the ditch fill"]
  edit_field(tab, "Name of layer 2", "SU 104")
  expect headlines(tab) == ["Topsoil is under the SU 104"]
  paste_rows(tab, ["Bronze bell, 1150, su 104, 6, 1.2"])
  expect find_rows(tab) == ["Bronze bell SU 104 1150 Sealed in 1200"]
}

test "the box names the trench's own layers, and fits a phone" {
  tab = open_tab("/")
  tab.resize(320, 640)
  expect not tab.overflows_horizontally(css("html"))
  tab.click("Paste finds")
  expect not tab.overflows_horizontally(css("dialog"))
  expect tab.is_visible(
    "This trench’s layers: Marsh clay, First bank, Gray silt, Channel sand, Second bank, Brown silt."
  )
}

test "a find that's recorded by hand isn't pasted again" {
  tab = with_north_cut()
  type_bell(tab)
  tab.click("Add to the record")
  paste_rows(tab, [bell_row])
  expect tab.is_visible("0 finds added, 1 already recorded")
  expect tab.texts(css(".find-name")) == ["Bronze bell"]
}

test "a find that's pasted isn't recorded again by hand" {
  tab = with_north_cut()
  paste_rows(tab, [bell_row])
  type_bell(tab)
  tab.click("Add to the record")
  expect complaint(tab) == "That find is already in the record."
  tab.click("Cancel")
  expect tab.texts(css(".find-name")) == ["Bronze bell"]
}

test "an open box goes by the name that another tab has just given a layer" {
  set_time_limit(120s)
  (first, second) = two_tabs()
  first.click("Paste finds")
  first.type("Rows from your register", bell_row)
  edit_field(second, "Name of layer 2", "SU 104")
  expect first.is_visible("This trench’s layers: Blue clay, SU 104, Topsoil.")
  first.click("Add to the record")
  expect complaint(first) == "Row 1: this trench has no layer of that name."
  first.type("Rows from your register", bell_row.replace("Ditch fill", "SU 104"))
  first.click("Add to the record")
  expect first.is_visible("1 find added") and second.texts(css(".find-name")) == ["Bronze bell"]
}
