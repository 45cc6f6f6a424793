import test_tabs { BrowserTab, css, open_tab }
import ../entering { type_layer, type_line }
import ../reading { headlines, open_story, story_titles }

with test_tabs

// This goes by what the browser has drawn, and not by the sizes that the pins were arranged for.
fn expect_clear_pins(tab: BrowserTab) {
  pins = List.filled_by(headlines(tab).size, at => tab.bounding_box(css(".pin", text: "{at + 1}")))
  years = tab.texts(css("#wall .find")).map(year => css("#wall .find text", text: year))
  others = (years + [css(".stage .year")]).map(target => tab.bounding_box(target))
  for index, pin in pins {
    for other in pins[..index] + others {
      is_beside = pin.x >= other.x + other.width or other.x >= pin.x + pin.width
      is_over = pin.y >= other.y + other.height or other.y >= pin.y + pin.height
      expect (index + 1, is_beside or is_over) == (index + 1, true)
    }
  }
}

test "no pin hides another or a year, in any story that comes with the page" {
  set_time_limit(120s)
  (width, trench) = (each(1280, 360), each("The east bank", "The sluice", "The breach"))
  tab = open_tab("/")
  tab.resize(width, 800)
  tab.click(trench)
  for title in story_titles(tab) {
    open_story(tab, title)
    expect_clear_pins(tab)
  }
}

test "pins that crowd the top left corner stand clear of the year, and of each other" {
  set_time_limit(120s)
  tab = open_tab("/")
  tab.click("New trench")
  tab.type("Title", "Ledge")
  type_line(tab, "Bedrock’s line", "0 4.7; 24 4.7")
  for number in 1..=5 {
    type_layer(tab, number, "{number}", "0 4.8{number * 2 - 1}; 1 4.8{number * 2 - 1}")
  }

  tab.click("Save")
  for width in [1280, 660, 320] {
    tab.resize(width, 800)
    expect tab.count(css(".thread")) == 5
    expect_clear_pins(tab)
  }
}
