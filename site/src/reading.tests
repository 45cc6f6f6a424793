// Reads the page back, for the page tests. Nothing here changes it.
import test_tabs { BrowserTab, css }

// Each clip's name and years, from the top of the timeline down.
pub fn rows(tab: BrowserTab) -> List<Text> {
  years = tab.texts(css(".clip-row .years"))
  titles = tab.texts(css(".clip-row .title"))
  List.filled_by(titles.size, index => "{titles[index]} {years[index]}")
}

pub fn year(tab: BrowserTab) -> Text { tab.texts(css(".stage .year")).join("") }

pub fn has_bed(tab: BrowserTab, layer: Str) -> Bool {
  tab.count(css("#wall .bed[data-layer={layer}]")) > 0
}

pub fn headlines(tab: BrowserTab) -> List<Text> { tab.texts(css(".finding strong")) }

// One part of the timeline's row for the clip with this title.
pub fn in_clip(title: Str, part: Str) -> Text {
  css(".clip-row:has([aria-label^='{title},']) {part}")
}

pub fn story_titles(tab: BrowserTab) -> List<Text> { tab.texts(css("[role=tab] .title")) }

pub fn open_title(tab: BrowserTab) -> Text {
  tab.texts(css("[aria-selected=true] .title")).join("")
}

// The clips that the contradictions blame, card by card.
pub fn culprits(tab: BrowserTab) -> List<Text> { tab.texts(css(".finding .culprit")) }

pub fn trench_titles(tab: BrowserTab) -> List<Text> { tab.texts(css("[aria-label=Trench] button")) }

pub fn open_trench_title(tab: BrowserTab) -> Text {
  tab.texts(css("[aria-label=Trench] [aria-pressed=true]")).join("")
}

// Each contact on the open sheet, with its length and whether it's firm.
pub fn sheet_contacts(tab: BrowserTab) -> List<Text> {
  cells = tab.texts(css("dialog tbody td:not(:last-child)"))
  cells.chunks(3).map(row => row.filter(cell => not cell.is_empty()).join(" "))
}

pub fn complaint(tab: BrowserTab) -> Text { tab.texts(css("dialog [role=alert]")).join("") }

pub fn fits(tab: BrowserTab) -> Bool { tab.is_visible("This story fits the evidence") }

// The rows of the record's two tables.
pub fn find_rows(tab: BrowserTab) -> List<Text> {
  tab.texts(css("#finds tbody tr:has(.find-name)"))
}

pub fn contact_rows(tab: BrowserTab) -> List<Text> { tab.texts(css("#contacts tbody tr")) }
