// Enters trenches and finds as a visitor would, for the page tests. Most of those use North cut: a
// ditch in clay, which is filled and then covered.
import test_tabs { BrowserTab, css, open_tab }
import ./acting { add_clip, enter_line, set_years }

// A semicolon stands for the end of a row.
pub const clay_line = "0, 1.5; 4, 1.5, dug; 5, 0.9, dug; 7, 0.9, dug; 8, 1.5; 12, 1.5"

pub fn type_line(tab: BrowserTab, field: Str, line: Str) {
  tab.type(field, line.replace("; ", "\n"))
}

pub fn type_layer(tab: BrowserTab, number: Int, name: Str, line: Str) {
  if number > 1 { tab.click("Add a layer") }
  tab.type("Name of layer {number}", name)
  type_line(tab, "Top of layer {number}", line)
}

// Each layer is a name and a line. This leaves the sheet open.
pub fn type_trench(
  tab: BrowserTab,
  layers: [(Str, Str)],
  title: Str = "Test pit",
  bedrock: Str = "0, 0.5; 12, 0.5",
  separator: Str = ", ",
) {
  tab.click("New trench")
  tab.type("Title", title)
  type_line(tab, "Bedrock’s line", bedrock.replace(", ", separator))
  for at, (name, line) in layers { type_layer(tab, at + 1, name, line.replace(", ", separator)) }
}

pub fn type_north_cut(tab: BrowserTab, separator: Str = ", ") {
  type_trench(
    tab,
    [("Blue clay", clay_line), ("Ditch fill", "4, 1.5; 8, 1.5"), ("Topsoil", "0, 2.5; 12, 2.5")],
    title: "North cut",
    separator: separator,
  )
}

pub fn with_north_cut() -> BrowserTab {
  tab = open_tab("/")
  type_north_cut(tab)
  tab.click("Save")
  tab
}

// Two tabs that both have North cut open.
pub fn two_tabs() -> (BrowserTab, BrowserTab) {
  (first, second) = (with_north_cut(), open_tab("/"))
  second.click("North cut")
  (first, second)
}

pub fn with_story() -> BrowserTab {
  tab = with_north_cut()
  add_clip(tab, "Silt settles")
  set_years(tab, 800, 900)
  add_clip(tab, "A channel is dug")
  set_years(tab, 950, 960)
  enter_line(tab, [
    ("Left end", "5"), ("Right end", "7"), ("Left level", "0.9"), ("Right level", "0.9"),
  ])
  for (from, until) in [(1000, 1100), (1200, 1400)] {
    add_clip(tab, "Silt settles")
    set_years(tab, from, until)
  }

  tab
}

// Opens the dialog, and fills in all but the spot.
pub fn describe_find(tab: BrowserTab, name: Str, made: Str) {
  tab.click("Record a find")
  tab.type("What was found", name)
  tab.type("Earliest year it was made", made)
}

// The spot starts in the middle of the wall, 2 m up. This leaves the dialog open.
pub fn type_bell(tab: BrowserTab) {
  describe_find(tab, "Bronze bell", "1150")
  tab.focus(css(".picker"))
  for _ in 0..8 { tab.press("down") }
  expect tab.has_text(css(".spot"), "6.0 m along and 1.2 m up, in the ditch fill.")
}

pub fn with_story_and_bell() -> BrowserTab {
  tab = with_story()
  type_bell(tab)
  tab.click("Add to the record")
  tab
}

// The spot stays where it starts. In the east bank that's in the gray silt, which the true story
// covers there in 1500.
pub fn record_find(tab: BrowserTab, name: Str, made: Str) {
  describe_find(tab, name, made)
  tab.click("Add to the record")
}

pub fn paste_rows(tab: BrowserTab, rows: List<Text>) {
  tab.click("Paste finds")
  tab.paste("Rows from your register", rows.join("\n"))
  tab.click("Add to the record")
}

// Reopens the sheet, replaces what's in one field, and saves.
pub fn edit_field(tab: BrowserTab, field: Str, text: Str) {
  tab.click("Edit trench")
  type_line(tab, field, text)
  tab.click("Save")
}

pub fn mark(tab: BrowserTab, contacts: [Str], word: Str) {
  tab.click("Edit trench")
  for contact in contacts { tab.type("Mark {contact}", word) }
  tab.click("Save")
}
