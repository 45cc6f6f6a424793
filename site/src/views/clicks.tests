import test_tabs { BrowserTab, css, open_tab }
import ../reading { headlines, press_and_release, rows, select }

with test_tabs

const sand = "Channel sand settles"

// Once it's saved, this entry takes the first of the chronicle's three contradictions away.
fn start_the_sand_later() -> BrowserTab {
  tab = open_tab("/")
  select(tab, sand)
  tab.type("From", "1060")
  tab
}

test "one click saves a field and singles out the contradiction that was pressed" {
  tab = start_the_sand_later()
  press_and_release(tab, "Channel sand is sealed 40 years too soon")
  expect rows(tab).has("{sand} 1060–1070") and headlines(tab).size == 2
  expect tab.texts(css(".spotlit strong")) == ["Channel sand is sealed 40 years too soon"]
}

test "one click saves a field and selects the blamed clip that was pressed" {
  tab = start_the_sand_later()
  press_and_release(tab, css(".finding:nth-child(3) .culprit", text: "Second bank is raised"))
  expect rows(tab).has("{sand} 1060–1070") and headlines(tab).size == 2
  expect tab.texts(css(".selected .title")) == ["Second bank is raised"]
}

test "no other contradiction is singled out in place of one that the entry removes" {
  tab = start_the_sand_later()
  press_and_release(tab, "Gray silt is sealed 40 years too soon")
  expect headlines(tab).size == 2 and tab.count(css(".spotlit")) == 0
}
