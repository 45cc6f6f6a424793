import test_tabs { BrowserTab, css, open_tab }
import ../acting { enter, enter_line, open_story, select, use_story_menu }
import ../entering { describe_find, record_find }
import ../reading { find_rows, headlines }

with test_tabs

fn rings(tab: BrowserTab) -> List<Text> { find_rows(tab).filter(row => row.starts_with("Ring")) }

test "a new find can rule out a story that fitted, until it's removed" {
  tab = open_tab("/")
  use_story_menu(tab, "Show a story that fits")
  record_find(tab, "Ring", "1500")
  expect headlines(tab) == []
  record_find(tab, "Button", "1501")
  expect headlines(tab) == ["Gray silt is sealed 1 year too soon"]
  expect tab.texts(css(".score"))[0] == "5 against"

  tab.reload()
  tab.click("Remove Button")
  expect headlines(tab) == [] and tab.count(css("#finds tbody button")) == 1
  tab.click("Undo")
  expect headlines(tab).size == 1
}

test "a cover in the timeline's last step counts, in the verdict and in the story's tab" {
  tab = open_tab("/")
  use_story_menu(tab, "Show a story that fits")
  select(tab, "Brown silt settles")
  enter(tab, "Until", "1700")
  enter(tab, "From", "1695")
  expect headlines(tab) == []
  record_find(tab, "Button", "1700")
  expect headlines(tab) == ["Gray silt is sealed 5 years too soon"]
  expect tab.texts(css(".finding .culprit")) == ["Gray silt settles", "Brown silt settles"]
  open_story(tab, "One great king")
  expect tab.texts(css(".score"))[3] == "1 against"
  open_story(tab, "A story that fits")
  tab.click("Remove Button")
  open_story(tab, "One great king")
  expect tab.texts(css(".score"))[3] == "fits"
}

test "a visitor's own find has to be covered too, if the wall has it buried" {
  tab = open_tab("/")
  use_story_menu(tab, "Show a story that fits")
  record_find(tab, "Ring", "900")
  select(tab, "Brown silt settles")
  enter_line(tab, [("Left end", "16")])
  expect headlines(tab).has("Ring is left uncovered")
  expect rings(tab) == ["Ring Gray silt 900 Contradicted: Left uncovered"]
}

test "a find may be older than the timeline" {
  tab = open_tab("/")
  use_story_menu(tab, "Show a story that fits")
  record_find(tab, "Roman coin", "350")
  for _ in 0..2 {
    expect find_rows(tab).last() == "Roman coin Gray silt 350 Sealed in 1500"
    expect tab.texts(css(".verdict h2")) == ["This story fits the evidence"]
    tab.reload()
  }

  expect tab.attribute("Year", "min") == "700"
}

test "just the years from 1 to 1700 are taken, and each is kept and shown as it was given" {
  set_time_limit(120s)
  made = each(-350, 0, 1, 2, 99, 699, 700, 1699, 1700, 1701)
  tab = open_tab("/")
  record_find(tab, "Ring", "{made}")
  if not (1 <= made <= 1700) {
    expect tab.texts(css("dialog [role=alert]")) == ["Give a year from 1 to 1700."]
    expect rings(tab) == []
    return
  }

  tab.reload()
  expect rings(tab).size == 1 and rings(tab)[0].starts_with("Ring Gray silt {made} ")
  expect tab.texts(css("#wall .find")).last() == "{made}"

  // The chronicle covers this soil in 1180.
  expect headlines(tab).size == if made > 1180 { 4 } else { 3 }
}

test "a find's layer comes from the wall, whatever the open story has there" {
  tab = open_tab("/")
  use_story_menu(tab, "Start from bare rock")
  record_find(tab, "Ring", "900")
  expect rings(tab) == ["Ring Gray silt 900 Contradicted: No such soil there"]
}

test "every contradiction is listed, however many there are" {
  set_time_limit(120s)
  tab = open_tab("/")
  for number in 1..=9 { record_find(tab, "Button {number}", "1600") }
  expect tab.texts(css(".verdict h2")) == ["12 contradictions"] and headlines(tab).size == 12
}

test "a find belongs to its own trench" {
  tab = open_tab("/")
  record_find(tab, "Ring", "1500")
  tab.click("The sluice")
  expect tab.count(css("#finds tbody tr")) == 7
}

test "removing a find leaves another of the same name, in its own trench or any other" {
  tab = open_tab("/")
  for trench in ["The sluice", "The east bank"] {
    tab.click(trench)
    record_find(tab, "Ring", "900")
  }

  record_find(tab, "Ring", "950")
  tab.click(css("#finds tbody tr:nth-child(5) button"))
  expect rings(tab) == ["Ring Gray silt 900 Sealed in 1180"]
  tab.click("Remove Ring")
  expect rings(tab) == []
  tab.click("The sluice")
  expect rings(tab).size == 1
}

test "a find needs a name and a year, and isn't recorded twice" {
  tab = open_tab("/")
  record_find(tab, "Ring", "900")
  for (name, made, complaint) in [
    (" ", "900", "Say what was found."),
    ("Ring", "", "Give a year from 1 to 1700."),
    ("Ring", "1701", "Give a year from 1 to 1700."),
    ("Ring", "900", "That find is already in the record."),
  ] {
    record_find(tab, name, made)
    expect tab.texts(css("dialog [role=alert]")) == [complaint]
    tab.click("Cancel")
  }

  expect tab.count(css("#finds tbody tr")) == 7
}

test "the spot is moved by a click or the keys, and has to be in soil" {
  tab = open_tab("/")
  describe_find(tab, "Ring", "900")
  tab.point_at(css("dialog svg"), 300.0, 186.0)
  tab.pointer_down()
  tab.pointer_up()
  tab.click("Add to the record")
  expect tab.is_visible("Choose a spot in the soil.")

  tab.focus(css(".picker"))
  for key in ["down", "down", "right"] { tab.press(key) }
  expect tab.has_text(css(".spot"), "6.1 m along and 3.1 m up, in the brown silt.")
  tab.click("Add to the record")
  expect find_rows(tab).has("Ring Brown silt 900 Never sealed")
}
