import test_tabs { BrowserTab, css, open_tab }
import ../acting { add_clip, enter, enter_line, open_story, select, use_story_menu }
import ../reading { contact_rows, culprits, find_rows, headlines, rows, year }

with test_tabs

test "the chronicle seals three layers before their finds were made" {
  tab = open_tab("/")
  expect tab.texts(css(".verdict h2")) == ["3 contradictions"]
  expect headlines(tab) == [
    "Gray silt is sealed 40 years too soon",
    "Channel sand is sealed 40 years too soon",
    "Second bank is sealed 90 years too soon",
  ]
  expect tab.texts(css(".finding p"))[2]
    == "Dambadeniya coin, found inside it, can’t have been made before 1270. This story covers that soil in 1180."
  expect tab.texts(css(".finding:first-child .culprit"))
    == ["Gray silt settles", "Channel sand settles"]
}

test "each finding's number is on the clips that it blames, and at its find on the wall" {
  tab = open_tab("/")
  expect tab.texts(css(".blamed .title"))
    == ["Gray silt settles", "Channel sand settles", "Second bank is raised", "Brown silt settles"]
  expect tab.texts(css(".blamed .flag")) == ["1", "1", "2", "3", "2", "3"]

  // The Chola coin is 9.7 m along and 1.85 m up.
  expect tab.attribute(css(".pin", text: "1"), "transform") == "translate(485 302)"
}

test "a finding can be singled out, which goes to the finished wall" {
  tab = open_tab("/")
  tab.type("Year", "900")
  expect tab.count(css(".pin")) == 0
  tab.click("Second bank is sealed 90 years too soon")
  expect year(tab) == "1700 CE" and tab.texts(css(".pin")) == ["3"]
  expect tab.texts(css(".blamed .title")) == ["Second bank is raised", "Brown silt settles"]

  // The band runs from the sealing in 1180 to the coin in 1270.
  expect tab.attribute(css(".too-soon"), "style") == "left: 48%; right: 43%;"
  tab.click("Second bank is sealed 90 years too soon")
  expect tab.texts(css(".pin")) == ["1", "2", "3"]
}

test "banks that are raised too early are caught by their contacts" {
  tab = open_tab("/")
  open_story(tab, "One great king")
  expect headlines(tab)
    == ["Second bank is under the gray silt", "Gray silt never meets the first bank"]
}

test "a bank that takes the silt's place is blamed for keeping it from the bank below" {
  tab = open_tab("/")
  open_story(tab, "One great king")
  expect headlines(tab)[1] == "Gray silt never meets the first bank"
  expect tab.texts(css(".finding:nth-child(2) .culprit"))
    == ["First bank is raised", "Second bank is raised", "Gray silt settles"]
}

test "each story's tab has its own count of contradictions" {
  tab = open_tab("/")
  scores = tab.texts(css(".score"))
  for index, title in tab.texts(css("[role=tab] .title")) {
    open_story(tab, title)
    expect scores[index] == "{headlines(tab).size} against"
  }
}

test "a find appears when its layer reaches it, and is hollow until it could have been made" {
  tab = open_tab("/")
  tab.type("Year", "990")
  expect tab.texts(css("#wall .find")) == ["780", "830", "1050"]
  expect tab.texts(css("#wall .find.unmade")) == ["1050"]
}

test "a pair that's the wrong way up is reported once, though the wall has two contacts for it" {
  tab = open_tab("/")
  open_story(tab, "The builders’ drain")
  expect headlines(tab) == [
    "Chola copper coin has no layer to lie in",
    "Channel sand is under the gray silt",
    "Gray silt never meets the marsh clay",
    "Channel sand has a contact that nobody found",
  ]
}

test "each kind of wrong contact is explained" {
  tab = open_tab("/")
  open_story(tab, "The builders’ drain")
  expect tab.texts(css(".finding p")) == [
    "It was found in the gray silt, 9.7 m along the wall. This story leaves none there.",
    "On the wall, the channel sand lies on top. This story has the two the other way up.",
    "On the wall, it lies directly on the marsh clay. In this story they don’t touch.",
    "In this story, the channel sand lies on the marsh clay. The wall shows that nowhere.",
  ]

  tab.click("The sluice")
  open_story(tab, "It never ran dry")
  expect tab.texts(css(".finding p")).has(
    "On the wall, the lotus peat lies on a worn face of the green silt. In this story that face is undisturbed."
  )
}

test "a contact that the story lacks is dotted in white, and one that it invents is drawn in red" {
  tab = open_tab("/")
  open_story(tab, "The builders’ drain")

  // Both begin at the wall's left end, on top of the clay, which is 1.2 m up.
  tab.click("Gray silt never meets the marsh clay")
  expect tab.attribute(css(".wrong"), "d") == ""
  expect (tab.attribute(css(".wanted"), "d") else "").starts_with("M0 354.0h.1M5 ")
  tab.click("Channel sand has a contact that nobody found")
  expect tab.attribute(css(".wanted"), "d") == ""
  expect (tab.attribute(css(".wrong"), "d") else "").starts_with("M0 354.0h.1M5 ")
}

fn start_brown_silt_at_10_m(tab: BrowserTab) {
  select(tab, "Brown silt settles")
  enter_line(tab, [("Left end", "10")])
}

fn dig_over_the_dish(tab: BrowserTab) {
  add_clip(tab, "A channel is dug")
  enter(tab, "Until", "1700")
  enter(tab, "From", "1690")
  enter_line(tab, [
    ("Left end", "6"), ("Right end", "6.4"), ("Left level", "2.3"), ("Right level", "2.3"),
  ])
  expect rows(tab)[8] == "A channel is dug 1690–1700"
}

test "the chronicle can't clear the dish by leaving it uncovered" {
  tab = open_tab("/")
  start_brown_silt_at_10_m(tab)
  expect headlines(tab) == [
    "Gray silt is sealed 40 years too soon",
    "Celadon dish is left uncovered",
    "Second bank is sealed 90 years too soon",
  ]
}

test "a find that's left uncovered is explained, pinned, blamed and listed" {
  tab = open_tab("/")
  use_story_menu(tab, "Show a story that fits")
  start_brown_silt_at_10_m(tab)
  expect headlines(tab) == ["Celadon dish is left uncovered"]
  expect tab.texts(css(".finding p")) == [
    "On the wall, the brown silt lies above it. This story ends with no other layer over its soil.",
  ]
  expect culprits(tab) == ["Channel sand settles", "Brown silt settles"]
  expect tab.texts(css("#finds tbody tr:has(.against)"))
    == ["Celadon dish Channel sand 1220 Contradicted: Left uncovered"]

  // The dish is 6.2 m along and 1.7 m up.
  expect tab.attribute(css(".pin"), "transform") == "translate(310 314)"
}

test "a cut that takes a find's cover away is blamed too" {
  tab = open_tab("/")
  use_story_menu(tab, "Show a story that fits")
  dig_over_the_dish(tab)
  expect headlines(tab) == ["Celadon dish is left uncovered"]
  expect culprits(tab) == ["Channel sand settles", "Brown silt settles", "A channel is dug"]
}

test "a find that's sealed too soon, and then uncovered, is only reported as sealed" {
  tab = open_tab("/")
  before = headlines(tab)
  dig_over_the_dish(tab)
  expect headlines(tab) == before and before.size == 3
}

test "a missing layer stands for the finds that it leaves uncovered" {
  tab = open_tab("/")
  use_story_menu(tab, "Show a story that fits")
  select(tab, "Brown silt settles")
  tab.click("Remove")
  expect headlines(tab) == ["Brown silt is missing"]
  expect find_rows(tab).has("Celadon dish Channel sand 1220 Contradicted: Left uncovered")
}

test "a find that the wall doesn't bury needs no cover" {
  tab = open_tab("/")
  tab.click("The sluice")
  use_story_menu(tab, "Show a story that fits")
  expect headlines(tab) == []
  expect find_rows(tab).has("Queen Lilavati coin Brick causeway 1197 Never sealed")
}

test "the long decline leaves the repair clay's coin uncovered" {
  tab = open_tab("/")
  tab.click("The breach")
  open_story(tab, "A long decline")
  expect headlines(tab) == [
    "Yuan cash coin is left uncovered",
    "Gray silt is sealed 20 years too soon",
    "Brown silt lies on the wrong kind of face",
    "Brown silt lies on the wrong kind of face",
    "Brown silt never meets the green silt",
    "Gray silt has a contact that nobody found",
  ]
}

test "the other rivals in the sluice and the breach have just these contradictions" {
  set_time_limit(120s)
  tab = open_tab("/")
  tab.click("The sluice")
  expect headlines(tab) == [
    "Channel sand is sealed 190 years too soon",
    "Brown silt never meets the channel sand",
    "Channel sand is under the lotus peat",
    "Channel sand is under the flood gravel",
  ]
  open_story(tab, "It never ran dry")
  expect headlines(tab) == [
    "Lotus peat lies on the wrong kind of face",
    "Lotus peat lies on the wrong kind of face",
    "Brick causeway lies on the wrong kind of face",
  ]
  open_story(tab, "A pilgrims’ shortcut")
  expect headlines(tab)
    == ["Flood gravel is sealed 10 years too soon", "Lotus peat is under the brick causeway"]

  tab.click("The breach")
  expect headlines(tab) == [
    "Longquan jar has no layer to lie in",
    "Repair clay is under the lotus peat",
    "Lotus peat never meets the first bank",
    "Repair clay has a contact that nobody found",
  ]
  open_story(tab, "It never burst")
  expect headlines(tab) == [
    "Qingbai box lid has no layer to lie in",
    "Yuan cash coin has no layer to lie in",
    "Repair clay lies on the wrong kind of face",
    "Lotus peat lies on the wrong kind of face",
    "Flood gravel lies on the wrong kind of face",
    "Flood gravel lies on the wrong kind of face",
  ]
}

fn dig_the_feeder_down_to(tab: BrowserTab, level: Str) {
  use_story_menu(tab, "Show a story that fits")
  select(tab, "Feeder channel is dug")
  enter_line(tab, [("Left level", level), ("Right level", level)])
}

test "sand on the bedrock is a contact that nobody found, and is marked and blamed" {
  tab = open_tab("/")
  dig_the_feeder_down_to(tab, "0.30")
  expect headlines(tab) == ["Channel sand has a contact that nobody found"]
  expect tab.texts(css(".finding p"))
    == ["In this story, the channel sand lies on the bedrock. The wall shows that nowhere."]
  expect culprits(tab) == ["Feeder channel is dug", "Channel sand settles"]

  // There's a dot for each 10 cm.
  expect (tab.attribute(css(".wrong"), "d") else "").bytes.count(byte => byte == 'M') == 22
}

test "less than a meter of sand on the bedrock could have been missed" {
  tab = open_tab("/")
  dig_the_feeder_down_to(tab, "0.35")
  expect tab.texts(css(".verdict h2")) == ["This story fits the evidence"]
}

// With no ripple, this channel would leave a meter of sand on the bedrock.
test "an invented trench's story keeps its ripple in a tab that isn't open" {
  set_time_limit(120s)
  tab = open_tab("/")
  dig_the_feeder_down_to(tab, "0.35")
  use_story_menu(tab, "Make a copy")
  expect tab.texts(css(".score"))[3..] == ["fits", "fits"]
}

test "a story that keeps the clay off the bedrock is told so" {
  tab = open_tab("/")
  use_story_menu(tab, "Show a story that fits")
  select(tab, "Brown silt settles")
  tab.click("Duplicate")
  enter(tab, "From", "700")
  enter(tab, "Until", "710")
  enter_line(tab, [("Right end", "24"), ("Left level", "0.7"), ("Right level", "0.7")])
  expect headlines(tab)[0] == "Marsh clay never meets the bedrock"
  expect tab.texts(css(".finding p"))[0]
    == "On the wall, it lies directly on the bedrock. In this story they don’t touch."
  expect contact_rows(tab).last() == "Marsh clay lies on Bedrock Contradicted: Never meet"
}
