import test_tabs { css, open_tab, wait }

with test_tabs

test "scrubbing back takes away the layers that weren't yet laid" {
  tab = open_tab("/")
  expect tab.count(css(".bed[data-layer=brown_silt]")) == 3
  tab.type("Year", "800")
  expect tab.count(css(".bed")) == 3
  tab.type("Year", "700")
  expect tab.count(css(".bed")) == 0
}

test "playing from the end starts over, and goes at 80 years a second" {
  tab = open_tab("/")
  tab.click("Play")
  wait(1050ms)
  tab.click("Pause")
  wait(1s)
  expect tab.texts(css("output")) == ["780"]
}
