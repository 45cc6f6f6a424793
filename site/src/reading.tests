// Reads the page back, for the page tests.
import test_tabs { BrowserTab, css, role, wait }

// Each clip's name and years, from the top of the timeline down.
pub fn rows(tab: BrowserTab) -> List<Text> {
  years = tab.texts(css(".clip-row .years"))
  titles = tab.texts(css(".clip-row .title"))
  List.filled_by(titles.size, index => "{titles[index]} {years[index]}")
}

pub fn year(tab: BrowserTab) -> Text { tab.texts(css(".stage .year")).join("") }

pub fn has_bed(tab: BrowserTab, layer: Str) -> Bool {
  tab.count(css("#wall .bed[data-layer={layer}]")) > 0
}

pub fn headlines(tab: BrowserTab) -> List<Text> { tab.texts(css(".finding strong")) }

// A tab's label has its score too, so a story is opened by its title alone.
pub fn open_story(tab: BrowserTab, title: Str) { tab.click(css("[role=tab] .title", text: title)) }

// One part of the timeline's row for the clip with this title.
pub fn in_clip(title: Str, part: Str) -> Text {
  css(".clip-row:has([aria-label^='{title},']) {part}")
}

// Presses on a part of a clip, and moves the pointer by some years without letting go.
pub fn pull(tab: BrowserTab, title: Str, part: Str, years: Int) {
  lane = tab.bounding_box(in_clip(title, ".lane"))
  held = tab.bounding_box(in_clip(title, part))
  x = held.x + held.width / 2.0 - lane.x
  tab.point_at(in_clip(title, ".lane"), x, 10.0)
  tab.pointer_down()
  tab.point_at(in_clip(title, ".lane"), x + F64(years) * lane.width / 1000.0, 10.0)
}

pub fn drag(tab: BrowserTab, title: Str, part: Str, years: Int) {
  pull(tab, title, part, years)
  tab.pointer_up()
}

pub fn select(tab: BrowserTab, title: Str) { tab.click(in_clip(title, ".clip")) }

// Types in a field, and confirms it.
pub fn enter(tab: BrowserTab, field: Str, text: Str) {
  tab.type(field, text)
  tab.press("enter")
}

pub fn add_clip(tab: BrowserTab, kind: Str) {
  tab.click("Add a clip")
  tab.click(role(:menuitem, kind))
}

pub fn story_titles(tab: BrowserTab) -> List<Text> { tab.texts(css("[role=tab] .title")) }

pub fn open_title(tab: BrowserTab) -> Text {
  tab.texts(css("[aria-selected=true] .title")).join("")
}

pub fn use_story_menu(tab: BrowserTab, item: Str) {
  tab.click("Story")
  tab.click(role(:menuitem, item))
}

// Enters some of the selected clip's line, whose fields start out folded away.
pub fn enter_line(tab: BrowserTab, entries: List<(Text, Text)>) {
  tab.click("Its line, in meters")
  for (field, text) in entries { enter(tab, field, text) }
}

// The clips that the contradictions blame, card by card.
pub fn culprits(tab: BrowserTab) -> List<Text> { tab.texts(css(".finding .culprit")) }

// Clicks as a hand does: the page has time to redraw between the press and the release, and the
// mouse stays where it is.
pub fn press_and_release(tab: BrowserTab, target: Str) {
  size = tab.bounding_box(target)
  tab.point_at(target, size.width / 2.0, size.height / 2.0)
  tab.pointer_down()
  wait(100ms)
  tab.pointer_up()
}
