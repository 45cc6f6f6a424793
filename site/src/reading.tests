// Reads the page back, for the page tests.
import test_tabs { BrowserTab, css }

// Each clip's name and years, from the top of the timeline down.
pub fn rows(tab: BrowserTab) -> List<Text> { tab.texts(css(".clip-row")) }

pub fn year(tab: BrowserTab) -> Text { tab.texts(css(".stage .year")).join("") }

pub fn has_bed(tab: BrowserTab, layer: Str) -> Bool {
  tab.count(css("#wall .bed[data-layer={layer}]")) > 0
}
