import test_tabs { BrowserTab, css, open_tab, role }
import ../acting { drag, open_story, press_and_release, select }
import ../reading { headlines, in_clip, open_title, rows }

with test_tabs

const sand = "Channel sand settles"

// Once it's saved, this entry takes the first of the chronicle's three contradictions away.
fn start_the_sand_later() -> BrowserTab {
  tab = open_tab("/")
  select(tab, sand)
  tab.type("From", "1060")
  tab
}

test "one click saves a field and singles out the contradiction that was pressed" {
  tab = start_the_sand_later()
  press_and_release(tab, "Channel sand is sealed 40 years too soon")
  expect rows(tab).has("{sand} 1060–1070") and headlines(tab).size == 2
  expect tab.texts(css(".spotlit strong")) == ["Channel sand is sealed 40 years too soon"]
}

test "one click saves a field and selects the blamed clip that was pressed" {
  tab = start_the_sand_later()
  press_and_release(tab, css(".finding:nth-child(3) .culprit", text: "Second bank is raised"))
  expect rows(tab).has("{sand} 1060–1070") and headlines(tab).size == 2
  expect tab.texts(css(".selected .title")) == ["Second bank is raised"]
}

test "no other contradiction is singled out in place of one that the entry removes" {
  tab = start_the_sand_later()
  press_and_release(tab, "Gray silt is sealed 40 years too soon")
  expect headlines(tab).size == 2 and tab.count(css(".spotlit")) == 0
}

// Each start for the sand moves, renumbers or removes the thing that's then pressed. The last
// column is what's selected, singled out and open afterwards.
const moving_targets: List<(Int, Text, List<Text>)> = [
  (
    1060,
    "Second bank is sealed 90 years too soon",
    [sand, "Second bank is sealed 90 years too soon"],
  ),
  (1060, css(".finding:last-child .culprit", text: "Brown silt settles"), ["Brown silt settles"]),
  (1060, css(".finding:first-child .culprit", text: "Gray silt settles"), ["Gray silt settles"]),
  (1300, in_clip("Second bank is raised", ".name"), ["Second bank is raised"]),
  (1300, in_clip("Second bank is raised", ".clip"), ["Second bank is raised"]),
  (700, in_clip("First bank is raised", ".name"), ["First bank is raised"]),
  (700, in_clip("First bank is raised", ".clip"), ["First bank is raised"]),
  (700, in_clip(sand, ".clip"), [sand]),
  (700, "Close", []),
  (700, "Duplicate", [sand]),
  (700, "Record a find", [sand, "Record a find"]),
]

test "a click that leaves a field saves it, and acts on what was pressed" {
  set_time_limit(120s)
  (start, target, wanted) = moving_targets[each(0..moving_targets.size)]
  (width, is_finger) = each((1280, false), (390, true))
  tab = open_tab("/")
  tab.resize(width, 800)
  select(tab, sand)
  tab.type("From", "{start}")
  if is_finger { tab.tap(target) } else { press_and_release(tab, target) }
  expect tab.texts(css(".selected .title, .spotlit strong, dialog h2")) == wanted
  sands = rows(tab).filter(row => row.starts_with(sand))
  expect not sands.is_empty() and sands.all(row => row.starts_with("{sand} {start}–"))
}

test "a contradiction of another kind isn't singled out either, even about the same find" {
  tab = open_tab("/")
  select(tab, "Brown silt settles")
  tab.click("Its line, in meters")
  tab.type("Left end", "10")
  press_and_release(tab, "Channel sand is sealed 40 years too soon")
  expect headlines(tab)[1] == "Celadon dish is left uncovered" and tab.count(css(".spotlit")) == 0
  tab.click("Undo")
  expect tab.count(css(".spotlit")) == 0
}

test "a field is saved before the click that leaves it acts" {
  set_time_limit(120s)
  tab = start_the_sand_later()
  press_and_release(tab, "Duplicate")
  expect rows(tab).count(row => row == "{sand} 1060–1070") == 2

  tab.type("From", "1050")
  press_and_release(tab, "Undo")
  expect rows(tab).count(row => row == "{sand} 1060–1070") == 2 and not tab.is_disabled("Redo")

  tab.type("From", "1040")
  press_and_release(tab, "Story")
  press_and_release(tab, role(:menuitem, "Make a copy"))
  expect rows(tab).has("{sand} 1040–1070") and open_title(tab) == "The temple chronicle 2"

  tab.click(in_clip("Brown silt settles", ".name"))
  tab.type("From", "1200")
  press_and_release(tab, css("[role=tab] .title", text: "One great king"))
  expect open_title(tab) == "One great king"
  open_story(tab, "The temple chronicle 2")
  expect rows(tab).has("Brown silt settles 1200–1500")
}

test "a press that begins in a field, and ends outside it, leaves the field alone" {
  tab = start_the_sand_later()
  tab.point_at("From", 30.0, 10.0)
  tab.pointer_down()
  tab.point_at(css(".effect"), 5.0, 5.0)
  tab.pointer_up()
  expect tab.is_focused("From") and tab.value("From") == "1060" and headlines(tab).size == 3
}

test "a drag that leaves a field saves it, and moves the clip that was pressed" {
  (start, title, row) = each(
    ("1300", "Second bank is raised", "Second bank is raised 1120–1150"),
    ("700", sand, "{sand} 750–1120"),
  )
  tab = open_tab("/")
  select(tab, sand)
  tab.type("From", start)
  drag(tab, title, ".clip", 50)
  expect rows(tab).has(row) and not rows(tab).has("{sand} 1010–1070")
}

test "a click on the wall selects the soil that was pressed, though the entry replaces it" {
  tab = open_tab("/")
  select(tab, sand)
  tab.type("Until", "720")

  // This is 3 m along and 0.8 m up, in the clay. The sand will have got there first.
  tab.point_at(css("#wall"), 150.0, 386.0)
  tab.pointer_down()
  tab.pointer_up()
  expect rows(tab)[0] == "{sand} 700–720"
  expect tab.texts(css(".selected .title")) == ["Marsh clay settles"]
}
