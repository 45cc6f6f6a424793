// Reads the page back, for the page tests.
import test_tabs { BrowserTab, css }

// Each clip's name and years, from the top of the timeline down.
pub fn rows(tab: BrowserTab) -> List<Text> {
  years = tab.texts(css(".clip-row .years"))
  titles = tab.texts(css(".clip-row .title"))
  List.filled_by(titles.size, index => "{titles[index]} {years[index]}")
}

pub fn year(tab: BrowserTab) -> Text { tab.texts(css(".stage .year")).join("") }

pub fn has_bed(tab: BrowserTab, layer: Str) -> Bool {
  tab.count(css("#wall .bed[data-layer={layer}]")) > 0
}

pub fn headlines(tab: BrowserTab) -> List<Text> { tab.texts(css(".finding strong")) }

// A tab's label has its score too, so a story is opened by its title alone.
pub fn open_story(tab: BrowserTab, title: Str) { tab.click(css("[role=tab] .title", text: title)) }
