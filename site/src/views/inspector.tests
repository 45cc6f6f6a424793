import test_tabs { css, open_tab, wait }
import ../acting { add_clip, enter, press_and_release, pull, select }
import ../reading { has_bed, headlines, in_clip, rows, year }

with test_tabs

const silt = "Brown silt settles"
const channel = "Feeder channel is dug"

test "a typed year goes to the nearest step, and takes the clip with it if it passes the other end" {
  tab = open_tab("/")
  select(tab, silt)
  enter(tab, "From", "1272")
  expect rows(tab)[7] == "{silt} 1270–1500" and tab.value("From") == "1270"
  enter(tab, "Until", "1200")
  expect rows(tab).has("{silt} 970–1200")
  enter(tab, "From", "99999")
  expect rows(tab)[7] == "{silt} 1695–1700"
}

test "a typed year is kept, even if the clip has no room to move with it" {
  tab = open_tab("/")
  select(tab, silt)
  enter(tab, "From", "1600")
  expect rows(tab)[7] == "{silt} 1600–1700"
  enter(tab, "Until", "750")
  expect rows(tab)[0] == "{silt} 700–750"
}

test "a year that's left blank changes nothing" {
  tab = open_tab("/")
  select(tab, silt)
  tab.type("From", "")
  select(tab, channel)
  expect rows(tab)[7] == "{silt} 1180–1500" and tab.value("From") == "990"
}

test "an entry that isn't a year gives way to the clip's own" {
  text = each("850.5", "")
  tab = open_tab("/")
  select(tab, silt)
  enter(tab, "From", text)
  expect tab.value("From") == "1180" and tab.is_disabled("Undo")
}

test "once a field is confirmed or left, it shows what the clip has, whatever was typed" {
  set_time_limit(120s)
  field = each("From", "Until", "Left end", "Left level", "Right end", "Right level")
  key = each("enter", "tab")
  tab = open_tab("/")
  select(tab, silt)
  tab.click("Its line, in meters")
  kept = tab.value(field)
  for text in ["", "-", "1.234", "1-2", "99999999999999999999"] {
    tab.type(field, text)
    tab.press(key)
    expect (text, tab.value(field)) == (text, kept) and tab.is_disabled("Undo")
  }

  // The field still takes a good entry.
  tab.type(field, "3")
  tab.press(key)
  expect tab.value(field) != kept and not tab.is_disabled("Undo")
}

test "the fields follow their clip, whatever moves it" {
  tab = open_tab("/")
  select(tab, silt)
  tab.type("From", "1600")
  tab.press("tab")
  expect (tab.value("From"), tab.value("Until")) == ("1600", "1700")
  for _ in 0..2 { tab.press("down") }
  expect tab.value("Until") == "1690" and rows(tab)[7] == "{silt} 1600–1690"
  tab.click("Undo")
  expect tab.value("Until") == "1695"
  pull(tab, silt, ".clip", -100)
  expect (tab.value("From"), tab.value("Until")) == ("1500", "1595")
}

test "an entry that can't be read doesn't stop the click that leaves it" {
  tab = open_tab("/")
  select(tab, silt)
  tab.type("From", "850.5")
  press_and_release(tab, "Gray silt is sealed 40 years too soon")
  expect tab.value("From") == "1180" and tab.count(css(".spotlit")) == 1 and tab.is_disabled("Undo")
}

test "a half-typed name goes to its own clip when another is selected" {
  tab = open_tab("/")
  select(tab, silt)
  tab.type("Clip name", "The long neglect")
  select(tab, channel)
  expect rows(tab)[7] == "The long neglect 1180–1500" and tab.value("Clip name") == channel
}

test "a half-typed name goes to its own clip when a finger drags another" {
  tab = open_tab("/")
  select(tab, silt)
  tab.type("Clip name", "The long neglect")
  tab.finger_down(in_clip(channel, ".clip"), 6.0, 8.0)
  tab.finger_move(in_clip(channel, ".clip"), 36.0, 8.0)
  tab.finger_up()
  expect rows(tab)[7] == "The long neglect 1180–1500" and not rows(tab).has("{channel} 990–1010")
}

test "a half-typed name outlasts a reload" {
  tab = open_tab("/")
  select(tab, silt)
  tab.type("Clip name", "The long neglect")
  tab.reload()
  expect rows(tab)[7] == "The long neglect 1180–1500"
}

test "what's typed in a field is kept, however a finger leaves it" {
  set_time_limit(120s)
  (field, text, row) = each(
    ("Clip name", "The long neglect", "The long neglect 1180–1500"),
    ("Until", "1600", "{silt} 1180–1600"),
  )

  (target, slide) = each(
    (in_clip(channel, ".clip"), 0.0),
    (in_clip(channel, ".clip"), 30.0),
    (in_clip(channel, ".grip.start"), 30.0),
    (in_clip(channel, ".grip.end"), 30.0),
    (in_clip(channel, ".name"), 0.0),
    (css("#wall"), 0.0),
    (css(".inspector [aria-label=Close]"), 0.0),
  )

  tab = open_tab("/")
  select(tab, silt)
  tab.type(field, text)
  tab.finger_down(target, 6.0, 8.0)
  if slide > 0.0 { tab.finger_move(target, 6.0 + slide, 8.0) }
  tab.finger_up()
  expect rows(tab)[7] == row
    and tab.texts(css(".selected .years")).all(years => not row.ends_with(years))
}

test "a cut says what it removes, and a deposit how much of it is lost" {
  tab = open_tab("/")
  select(tab, channel)
  enter(tab, "From", "700")
  enter(tab, "Until", "720")
  expect tab.texts(css(".effect"))
    == ["It removes nothing, because no soil is above its line at the time."]

  // Half a meter is taken off the whole 24 m of a layer that's about 847 mm deep.
  tab.click("Its line, in meters")
  for (field, text) in [
    ("Left end", "0"), ("Right end", "99"), ("Left level", "0.7"), ("Right level", "0.85"),
  ] {
    enter(tab, field, text)
  }

  enter(tab, "Until", "830")
  enter(tab, "From", "820")
  expect tab.value("Right end") == "24.00"
  expect tab.texts(css(".effect")) == ["It removes 12.0 m² of the marsh clay."]
  select(tab, "Marsh clay settles")
  expect tab.texts(css(".effect"))
    == ["It lays 20.3 m² of the section, and later cuts take 12.0 m²."]
}

test "a clip that's given another layer leaves its own one missing" {
  tab = open_tab("/")
  select(tab, silt)
  tab.type("Layer", "gray_silt")
  expect not has_bed(tab, "brown_silt") and headlines(tab).has("Brown silt is missing")
}

test "a removed deposit comes back, traced from the wall, when silt is added" {
  tab = open_tab("/")
  select(tab, silt)
  tab.click("Remove")
  expect rows(tab).size == 7 and not tab.is_visible("Remove")
  expect tab.is_visible("The wall has this layer, but no clip lays it.")

  tab.type("Year", "1400")
  add_clip(tab, "Silt settles")
  expect rows(tab)[7] == "{silt} 1400–1500" and year(tab) == "1500 CE"
  expect tab.texts(css(".selected .title")) == [silt]
  expect tab.texts(css(".likeness")) == ["Its finished section matches 100% of the wall."]
}

test "a channel that's added at the end follows the other clips, and digs into the last of them" {
  tab = open_tab("/")
  add_clip(tab, "A channel is dug")
  expect rows(tab)[8] == "A channel is dug 1500–1520"
  expect tab.has_text(css(".effect"), "of the brown silt")
  tab.click("Undo")
  expect rows(tab).size == 8 and not tab.is_visible("Remove")
}

test "a story takes forty clips and no more" {
  set_time_limit(120s)
  tab = open_tab("/")
  select(tab, channel)
  for _ in 8..40 { tab.click("Duplicate") }
  expect rows(tab).size == 40
    and tab.is_disabled("Duplicate")
    and tab.is_disabled("The story is full")
}

test "Watch plays just the clip's own years" {
  tab = open_tab("/")
  select(tab, channel)
  tab.click("Watch")
  wait(1400ms)
  expect year(tab) == "1000 CE"
  wait(2s)
  expect year(tab) == "1010 CE" and tab.is_visible("Play")
}

test "the selected clip's buttons are in sight at 1280 by 800, even in the breach" {
  tab = open_tab("/")
  tab.resize(1280, 800)
  tab.click("The breach")
  select(tab, "First bank is raised")
  for is_unfolded in [false, true] {
    if is_unfolded { tab.click("Its line, in meters") }
    panel = tab.bounding_box(css(".inspector"))
    expect tab.bounding_box(css("h1")).y > 0.0 and panel.y + panel.height <= 800.0
  }
}
