import test_tabs { BrowserTab, css, open_tab }
import ../acting { select }
import ../entering { paste_rows, with_north_cut }
import ../reading { headlines }

with test_tabs

const drawing = css("#wall")
const channel = "Feeder channel is dug"

fn line_fields(tab: BrowserTab) -> List<Text> {
  ["Left end", "Left level", "Right end", "Right level"].map(field => tab.value(field))
}

// Opens the page with the channel selected. Its line is from 275 to 350 in the picture, at 386
// down.
fn with_channel_selected() -> BrowserTab {
  tab = open_tab("/")
  select(tab, channel)
  tab.click("Its line, in meters")
  tab
}

fn pull(tab: BrowserTab, from: (F64, F64), to: (F64, F64)) {
  tab.point_at(drawing, from.0, from.1)
  tab.pointer_down()
  tab.point_at(drawing, to.0, to.1)
}

test "pointing at soil says which clip laid it, and when" {
  tab = open_tab("/")

  // The first bank rises from 1.33 m to 3 m in six steps, so 2 m is in the third.
  tab.point_at(drawing, 860.0, 290.0)
  expect tab.texts(css(".probe *"))
    == ["First bank is raised", "This soil was laid in 840, and sealed in 1070."]
  tab.point_at(drawing, 900.0, 274.0)
  expect tab.texts(css(".probe *"))
    == ["Changsha bowl", "Found in the first bank. Made in 830 or later."]
  tab.point_at(drawing, 300.0, 100.0)
  expect tab.count(css(".probe")) == 0
}

test "the middle of a find's marker names that find, by the pointer or by the keys" {
  set_time_limit(120s)
  (bell, pipe) = ("Bell, 1150, Ditch fill, 6, 1.4", "Pipe, 1620, Topsoil, 6.1, 1.55")
  rows = each("{bell}\n{pipe}", "{pipe}\n{bell}")
  tab = with_north_cut()
  paste_rows(tab, [rows])
  tab.focus(css(".stage"))
  for _ in 0..3 { tab.press("shift+down") }
  by_keys = tab.texts(css(".probe *"))
  tab.point_at(drawing, 600.0, 338.0)
  expect tab.texts(css(".probe *")) == ["Bell", "Found in the ditch fill. Made in 1150 or later."]
  expect by_keys == tab.texts(css(".probe *"))
  tab.point_at(drawing, 610.0, 326.0)
  expect tab.texts(css(".probe strong")) == ["Pipe"]
}

test "pointing into a row of 250 beads names the nearest" {
  set_time_limit(120s)
  tab = with_north_cut()
  paste_rows(tab, List.filled_by(250, at => "Bead {at + 1}, 900, Topsoil, {(at + 1) * 4}e-2, 2"))
  tab.point_at(drawing, 400.0, 290.0)
  expect tab.texts(css(".probe strong")) == ["Bead 100"]
}

test "the keys can point at soil too, and select its clip" {
  tab = open_tab("/")

  // They start 12 m along and 2 m up, and this goes to 17.2 m.
  tab.focus(css(".stage"))
  for key in List.filled(5, "shift+right") + ["right", "right"] { tab.press(key) }
  expect tab.texts(css(".probe *"))
    == ["First bank is raised", "This soil was laid in 840, and sealed in 1070."]
  tab.press("enter")
  expect tab.texts(css(".selected .title")) == ["First bank is raised"]
  tab.press("tab")
  expect tab.count(css(".probe")) == 0
}

test "the keys read whatever the pointer does, in each look and up to the wall's edges" {
  set_time_limit(120s)
  look = each("This story", "As found")
  (keys, x, y) = each(
    (["shift+left", "shift+left", "down"], 500.0, 291.6),
    (List.filled(6, "shift+right") + ["shift+up"], 900.0, 274.0),
    (List.filled(13, "shift+left") + ["right"] + List.filled(5, "shift+down"), 5.0, 370.0),
  )

  tab = open_tab("/")
  tab.click(look)
  tab.focus(css(".stage"))
  for key in keys { tab.press(key) }
  by_keys = tab.texts(css(".probe *"))
  tab.point_at(drawing, x, y)
  expect by_keys.size == 2 and by_keys == tab.texts(css(".probe *"))
}

test "a click on soil selects its clip, and one on the sky selects nothing" {
  tab = open_tab("/")
  pull(tab, (300.0, 350.0), (300.0, 350.0))
  tab.pointer_up()
  expect tab.texts(css(".selected .title")) == ["Channel sand settles"]
  pull(tab, (300.0, 100.0), (300.0, 100.0))
  tab.pointer_up()
  expect tab.count(css(".selected")) == 0
}

test "a cut shows the ghost of what it has taken, while it's selected or being made" {
  tab = open_tab("/")
  expect tab.count(css(".ghost-soil")) == 0
  tab.type("Year", "995")
  expect tab.attribute(css(".ghost-soil"), "data-layer") == "gray_silt"
  tab.click("Go to the end")
  select(tab, channel)
  expect tab.count(css(".ghost-soil")) == 2
    and tab.count(css(".ghost-soil[data-layer=marsh_clay]")) == 1
}

test "dragging a channel's line up takes it out of the clay" {
  tab = with_channel_selected()
  pull(tab, (310.0, 386.0), (330.0, 322.0))
  tab.pointer_up()
  expect line_fields(tab) == ["5.90", "1.60", "7.40", "1.60"]
  expect headlines(tab).has("Channel sand never meets the marsh clay")
  expect tab.texts(css(".selected .title")) == [channel]
}

test "a handle moves its own end of the line, and Escape takes that back" {
  tab = with_channel_selected()
  pull(tab, (359.0, 386.0), (459.0, 378.0))
  expect line_fields(tab) == ["5.50", "0.80", "9.00", "0.90"]
  tab.press("escape")
  tab.pointer_up()
  expect line_fields(tab) == ["5.50", "0.80", "7.00", "0.80"] and tab.is_disabled("Undo")
}

test "the picture shows and names whatever is happening in its year" {
  tab = open_tab("/")
  for (year, happening, shown) in [
    ("825", "", (0, 0, 0)),
    ("835", "First bank is raised", (0, 5, 0)),
    ("900", "Gray silt settles", (1, 0, 0)),
    ("990", channel, (0, 3, 0)),
    ("1150", "Waves wear the bank", (0, 0, 14)),
  ] {
    tab.type("Year", year)
    expect tab.texts(css(".happening")).join("") == happening
    expect (tab.count(css(".water")), tab.count(css(".laborer")), tab.count(css(".rain"))) == shown
  }
}

test "a flood is shown as water, and the ditch that farmers cut still has its laborers" {
  tab = open_tab("/")
  tab.click("The breach")
  for (year, happening, shown) in [
    ("1105", "Flood tears the bank", (1, 0)),
    ("1575", "Farmers cut a ditch", (0, 3)),
  ] {
    tab.type("Year", year)
    expect tab.texts(css(".happening")) == [happening]
    expect (tab.count(css(".water")), tab.count(css(".laborer"))) == shown
  }
}
