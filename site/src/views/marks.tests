import test_tabs { BoundingBox, BrowserTab, css, open_tab }
import ../acting { open_story }
import ../entering { paste_rows, type_layer, type_line, with_story }
import ../reading { complaint, fits, headlines, story_titles }

with test_tabs

fn are_apart(one: BoundingBox, other: BoundingBox) -> Bool {
  is_beside = one.x >= other.x + other.width or other.x >= one.x + one.width
  is_over = one.y >= other.y + other.height or other.y >= one.y + one.height
  is_beside or is_over
}

fn shown_years(tab: BrowserTab) -> List<Text> { tab.texts(css("#wall .find text")) }

fn year_boxes(tab: BrowserTab) -> List<BoundingBox> {
  shown_years(tab).map(year => tab.bounding_box(css("#wall .find text", text: year)))
}

fn expect_clear_years(tab: BrowserTab) {
  boxes = year_boxes(tab)
  for index, box in boxes { expect boxes[..index].all(other => are_apart(box, other)) }
}

// This goes by what the browser has drawn, and not by the sizes that the pins were arranged for.
fn expect_clear_pins(tab: BrowserTab) {
  pins = List.filled_by(headlines(tab).size, at => tab.bounding_box(css(".pin", text: "{at + 1}")))
  others = year_boxes(tab) + [tab.bounding_box(css(".stage .year"))]
  for index, pin in pins {
    for other in pins[..index] + others {
      expect (index + 1, are_apart(pin, other)) == (index + 1, true)
    }
  }
}

test "no pin hides another or a year, in any story that comes with the page" {
  set_time_limit(120s)
  (width, trench) = (each(1280, 360), each("The east bank", "The sluice", "The breach"))
  tab = open_tab("/")
  tab.resize(width, 800)
  tab.click(trench)
  for title in story_titles(tab) {
    open_story(tab, title)
    expect_clear_pins(tab)
  }
}

test "pins that crowd the top left corner stand clear of the year, and of each other" {
  set_time_limit(120s)
  tab = open_tab("/")
  tab.click("New trench")
  tab.type("Title", "Ledge")
  type_line(tab, "Bedrock’s line", "0 4.7; 24 4.7")
  for number in 1..=5 {
    type_layer(tab, number, "{number}", "0 4.8{number * 2 - 1}; 1 4.8{number * 2 - 1}")
  }

  tab.click("Save")
  for width in [1280, 660, 320] {
    tab.resize(width, 800)
    expect tab.count(css(".thread")) == 5
    expect_clear_pins(tab)
  }
}

fn beads(count: Int) -> List<Text> {
  List.filled_by(count, at => "Bead {at + 1}, {1001 + at}, Topsoil, {(at + 1) * 4}e-2, 2")
}

test "250 finds all have their markers, and the latest years that don't overlap are shown" {
  set_time_limit(240s)
  tab = with_story()
  paste_rows(tab, beads(251))
  expect complaint(tab) == "Row 251: a paste has 250 rows at most."
  tab.click("Cancel")
  paste_rows(tab, beads(250))
  expect tab.is_visible("250 finds added") and fits(tab)

  // The beads are 4 units apart, and a year takes 38, or 72 on a phone.
  for (width, every_nth, count) in [(1280, 10, 25), (360, 18, 14)] {
    tab.resize(width, 800)
    expect tab.count(css("#wall .find path")) == 250
    expect shown_years(tab).reversed() == List.filled_by(count, at => "{1250 - at * every_nth}")
    expect_clear_years(tab)
  }
}

test "years that crowd above one another stay clear, and so do their pins" {
  set_time_limit(120s)
  tab = open_tab("/")
  paste_rows(tab, List.filled_by(60, at => "Bead, {1125 + at}, Gray silt, 12, {2100 - at * 10}e-3"))
  for width in [1280, 660, 360] {
    tab.resize(width, 800)
    expect shown_years(tab).has("1184") and not shown_years(tab).has("1183")
    expect_clear_years(tab)
    expect_clear_pins(tab)
  }
}

test "a year shows until a later find's takes its room, and no marker is drawn over it" {
  tab = open_tab("/")
  paste_rows(tab, ["Bead, 1060, Gray silt, 9.7, 1.9", "Pin, 900, Gray silt, 9.7, 1.55"])
  drawn = tab.texts(css("#wall .find[transform^='translate(485 ']"))
  expect drawn == ["900", "", "1060"]
  tab.click("Remove Bead")
  expect shown_years(tab).has("1050")
}
