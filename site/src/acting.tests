// Clicks, types and drags as a visitor would, for the page tests. Entering a trench or a find is in
// entering.tests.
import test_tabs { BrowserTab, css, role, wait }
import ./reading { in_clip }

// A tab's label has its score too, so a story is opened by its title alone.
pub fn open_story(tab: BrowserTab, title: Str) { tab.click(css("[role=tab] .title", text: title)) }

pub fn use_story_menu(tab: BrowserTab, item: Str) {
  tab.click("Story")
  tab.click(role(:menuitem, item))
}

pub fn add_clip(tab: BrowserTab, kind: Str) {
  tab.click("Add a clip")
  tab.click(role(:menuitem, kind))
}

pub fn add_silt(tab: BrowserTab, times: Int) {
  for _ in 0..times { add_clip(tab, "Silt settles") }
}

pub fn select(tab: BrowserTab, title: Str) { tab.click(in_clip(title, ".clip")) }

// Types in a field, and confirms it.
pub fn enter(tab: BrowserTab, field: Str, text: Str) {
  tab.type(field, text)
  tab.press("enter")
}

pub fn set_years(tab: BrowserTab, from: Int, until: Int) {
  enter(tab, "From", "{from}")
  enter(tab, "Until", "{until}")
}

// Enters some of the selected clip's line, whose fields start out folded away.
pub fn enter_line(tab: BrowserTab, entries: List<(Text, Text)>) {
  tab.click("Its line, in meters")
  for (field, text) in entries { enter(tab, field, text) }
}

// Presses on a part of a clip, and moves the pointer by some years without letting go.
pub fn pull(tab: BrowserTab, title: Str, part: Str, years: Int) {
  lane = tab.bounding_box(in_clip(title, ".lane"))
  held = tab.bounding_box(in_clip(title, part))
  x = held.x + held.width / 2.0 - lane.x
  tab.point_at(in_clip(title, ".lane"), x, 10.0)
  tab.pointer_down()
  tab.point_at(in_clip(title, ".lane"), x + F64(years) * lane.width / 1000.0, 10.0)
}

pub fn drag(tab: BrowserTab, title: Str, part: Str, years: Int) {
  pull(tab, title, part, years)
  tab.pointer_up()
}

// Clicks as a hand does: the page has time to redraw between the press and the release, and the
// mouse stays where it is.
pub fn press_and_release(tab: BrowserTab, target: Str) {
  size = tab.bounding_box(target)
  tab.point_at(target, size.width / 2.0, size.height / 2.0)
  tab.pointer_down()
  wait(100ms)
  tab.pointer_up()
}

pub fn open_file(tab: BrowserTab, name: Str, text: Str) {
  tab.add_file(name, "application/json", text.bytes)
  tab.type(css("input[type=file]"), name)
}

// Downloads the open story, or its measured trench, and returns the text of the file.
pub fn downloaded(tab: BrowserTab) -> Text {
  use_story_menu(tab, "Download")
  tab.downloads().last()?.text() else panic("nothing was downloaded")
}
