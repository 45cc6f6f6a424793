import test_tabs { css, open_tab }
import ../acting { enter, select, use_story_menu }
import ../entering { with_story_and_bell }
import ../reading { has_bed, year }

with test_tabs

test "the wall as found has every layer by name, whatever the story leaves out" {
  tab = open_tab("/")
  select(tab, "Brown silt settles")
  tab.click("Remove")
  tab.type("Year", "800")
  tab.click("As found")
  expect has_bed(tab, "brown_silt") and tab.count(css(".pin")) == 0
  expect tab.texts(css(".layer-name"))
    == ["Marsh clay", "First bank", "Gray silt", "Channel sand", "Second bank", "Brown silt"]
}

test "the wall as found gives places and not years, and a click on it selects nothing" {
  tab = open_tab("/")
  tab.click("As found")
  tab.point_at(css("#wall"), 860.0, 290.0)
  tab.pointer_down()
  tab.pointer_up()
  expect tab.texts(css(".probe *")) == ["First bank", "17.2 m along, and 2.0 m up."]
  expect tab.count(css(".selected")) == 0
}

test "scrubbing, or singling out a problem, goes back from the record to the story" {
  tab = open_tab("/")
  tab.click("As found")
  tab.type("Year", "900")
  expect year(tab) == "900 CE" and not has_bed(tab, "brown_silt")
  tab.click("As found")
  tab.click("Gray silt is sealed 40 years too soon")
  expect year(tab) == "1700 CE" and tab.texts(css(".pin")) == ["1"]
}

test "Compare hatches the soil that a story has too much of" {
  tab = open_tab("/")
  tab.click("Compare")
  expect tab.attribute(css(".unlike"), "d") == ""

  // At the left end, the brown silt is now at 4 m and not 3.2, with a ripple of 18 mm below each.
  select(tab, "Brown silt settles")
  tab.click("Its line, in meters")
  enter(tab, "Left level", "4")
  expect (tab.attribute(css(".unlike"), "d") else "").starts_with("M0 131.5m-2.5 0h5V195.5h-5Z")
}

test "an invented trench's clay has its recorded ripple in an earlier year too" {
  clay = css("#wall .bed[data-layer=marsh_clay]")
  tab = open_tab("/")
  use_story_menu(tab, "Show a story that fits")
  tab.click("As found")
  recorded = tab.attribute(clay, "d") else panic("the wall has no clay")
  tab.type("Year", "1200")
  expect year(tab) == "1200 CE" and tab.attribute(clay, "d") == recorded
}

test "a measured wall fills the picture, in each of the three looks" {
  tab = with_story_and_bell()
  expect tab.attribute(css("#wall .find"), "transform") == "translate(600 354)"
  expect tab.texts(css("#wall .scales text"))[4..] == ["2 m", "4 m", "6 m", "8 m", "10 m"]
  tab.click("Compare")
  expect tab.attribute(css(".unlike"), "d") != ""
  tab.click("As found")
  expect tab.texts(css(".layer-name")) == ["Blue clay", "Ditch fill", "Topsoil"]

  // The keys stop at the wall's end.
  tab.focus(css(".stage"))
  for _ in 0..8 { tab.press("shift+right") }
  expect tab.texts(css(".probe *")) == ["Topsoil", "12.0 m along, and 2.0 m up."]
}
