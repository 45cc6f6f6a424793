import test_tabs { css, open_tab, role, wait }
import ../acting { pull, select }
import ../reading { rows, year }

with test_tabs

const silt = "Brown silt settles"

test "the keys step through the years, and play them" {
  tab = open_tab("/")
  for key in [".", ",", ",", "."] { tab.press(key) }
  expect year(tab) == "1695 CE"
  tab.press("p")
  wait(1s)
  expect year(tab) == "1700 CE"
}

test "the keys remove a clip, and undo and redo that" {
  tab = open_tab("/")
  select(tab, silt)
  tab.press("delete")
  tab.press("delete")
  expect rows(tab).size == 7
  tab.press("ctrl+z")
  expect rows(tab).size == 8
  tab.press("ctrl+shift+z")
  expect rows(tab).size == 7
}

test "keys that are typed in a field aren't shortcuts" {
  tab = open_tab("/")
  select(tab, silt)
  tab.type("Clip name", "Deep, deep mud?")
  tab.press("delete")
  tab.press("escape")
  tab.press("enter")
  expect rows(tab)[7] == "Deep, deep mud? 1180–1500" and year(tab) == "1700 CE"
}

test "Escape lets go of the selected clip and the problem that's singled out" {
  tab = open_tab("/")
  select(tab, silt)
  tab.click("Gray silt is sealed 40 years too soon")
  expect tab.count(css(".selected, .spotlit")) == 2
  tab.press("escape")
  expect tab.count(css(".selected, .spotlit")) == 0
}

test "a clip can't be removed in the middle of a drag" {
  tab = open_tab("/")
  pull(tab, silt, ".clip", 100)
  tab.press("delete")
  tab.pointer_up()
  expect rows(tab)[7] == "{silt} 1280–1600"
}

test "the help opens by its key or its button" {
  tab = open_tab("/")
  tab.press("?")
  expect tab.is_visible(role(:dialog, "How it works"))
  tab.click("Back to the trench")
  expect tab.count(css("dialog")) == 0
  tab.click("How it works")
  expect tab.has_text(role(:dialog), "no others of 1.0 m or more")
}
