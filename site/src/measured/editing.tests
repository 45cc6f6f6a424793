// What an edit of a measured trench does to its stories, finds and marks, and when it's refused.
import test_tabs { css }
import ../acting { add_clip, enter, enter_line, select, set_years }
import ../entering {
  clay_line, edit_field, mark, type_layer, with_north_cut, with_story, with_story_and_bell,
}
import ../reading { complaint, contact_rows, headlines, rows, sheet_contacts }

with test_tabs

const lip = "Topsoil fills a cut in Blue clay"

test "a renamed layer keeps its clips, its find and its marks" {
  tab = with_story_and_bell()
  select(tab, "Topsoil settles")
  enter(tab, "From", "1120")
  mark(tab, ["Topsoil lies on Ditch fill"], "doubtful")
  edit_field(tab, "Name of layer 2", "Context 104")
  for _ in 0..2 {
    expect headlines(tab) == ["Context 104 is sealed 30 years too soon"]
    expect rows(tab)[2] == "Context 104 settles 1000–1100"
    expect contact_rows(tab).has("Topsoil lies on Context 104 3.9 m Doubtful")
    tab.reload()
  }
}

test "a reordered layer keeps its clips and its marks" {
  set_time_limit(120s)
  tab = with_story()
  tab.click("Edit trench")
  type_layer(tab, 4, "Floor", "9, 1.7; 12, 1.7")
  tab.type("Mark Topsoil lies on Ditch fill", "doubtful")
  expect sheet_contacts(tab).size == 5
  tab.focus(css("dialog li:has([aria-label='Name of layer 4']) button:not(.icon)"))
  for key in ["space", "up", "up", "space"] { tab.press(key) }
  expect [2, 3, 4].map(number => tab.value("Name of layer {number}"))
    == ["Floor", "Ditch fill", "Topsoil"]
  tab.click("Save")
  expect headlines(tab) == ["Floor is missing"] and rows(tab)[2] == "Ditch fill settles 1000–1100"
  expect contact_rows(tab).has("Topsoil lies on Ditch fill 3.9 m Doubtful")
}

test "a story may have a doubtful contact at any length, for as long as the wall has it" {
  tab = with_story()
  select(tab, "Ditch fill settles")
  enter_line(tab, [("Left level", "1.0"), ("Right level", "1.0")])
  expect headlines(tab) == []
  edit_field(tab, "Top of layer 1", clay_line.replace("4, 1.5", "4.05, 1.5"))
  expect contact_rows(tab).all(row => not row.starts_with(lip))
  expect headlines(tab) == ["Topsoil has a contact that nobody found"]
  expect tab.texts(css(".score")) == ["1 against"]
  tab.click("Undo")
  expect headlines(tab) == [] and contact_rows(tab).has("{lip} 0.1 m Doubtful")
}

test "a layer whose contacts are all doubtful isn't missed" {
  tab = with_story()
  for clip in ["A channel is dug", "Ditch fill settles"] {
    select(tab, clip)
    tab.click("Remove")
  }

  expect headlines(tab) == ["Ditch fill is missing"]
  mark(tab, ["Topsoil lies on Ditch fill", "Ditch fill fills a cut in Blue clay"], "doubtful")
  expect tab.has_text(css(".agreement"), "all 2 recorded contacts")
}

test "a mark lasts while its contact does" {
  tab = with_north_cut()
  mark(tab, [lip], "firm")
  edit_field(tab, "Bedrock’s line", "0, 0.4; 11, 0.4")
  expect contact_rows(tab).has("{lip} 0.1 m Contradicted: Never meet")
  edit_field(tab, "Top of layer 1", clay_line.replace("4, 1.5", "4.05, 1.5"))
  edit_field(tab, "Top of layer 1", clay_line)
  expect contact_rows(tab).has("{lip} 0.1 m Doubtful")
}

test "soil past the wall's end isn't judged, and its clip stays as it was" {
  tab = with_story()
  add_clip(tab, "Silt settles")
  tab.type("Layer", "own_1")
  set_years(tab, 1500, 1550)
  enter_line(tab, [("Left end", "11.00"), ("Left level", "2.8"), ("Right level", "2.8")])
  expect headlines(tab) == ["Topsoil is under the ditch fill"]
  before = rows(tab)
  edit_field(tab, "Bedrock’s line", "0, 0.5; 9, 0.5")
  expect headlines(tab) == [] and rows(tab) == before and before.size == 5
  expect contact_rows(tab).has("Topsoil lies on Blue clay 5.0 m Agrees")
  expect (tab.value("Left end"), tab.value("Right end")) == ("11.00", "12.00")

  // Its water and its soil would both be off the wall.
  tab.type("Year", "1520")
  expect tab.count(css("#wall .bed")) == 3
}

test "an edit that's refused names the find, the story or the row, and changes nothing" {
  set_time_limit(120s)
  tab = with_story_and_bell()
  saved = tab.stored(:local, "notebook")
  stranded = "The find “Bronze bell”, 6.0 m along and 1.2 m up, would be outside its layer."
  third = "5, 0.9, dug"
  for (field, text, message) in [
    ("Top of layer 1", clay_line.replace("0.9", "1.3"), stranded),
    ("Bedrock’s line", "0, 0.5; 5, 0.5", stranded),
    (
      "Top of layer 1",
      clay_line.replace(third, "3, 0.9, dug"),
      "Blue clay, row 3: it must be further along than the row before.",
    ),
    (
      "Top of layer 1",
      clay_line.replace(third, "5, 5.01"),
      "Blue clay, row 3: the height must be a number from 0 to 5.",
    ),
    (
      "Top of layer 1",
      clay_line.replace(third, "5, 0.9, burnt"),
      "Blue clay, row 3: the face can only be “dug” or “worn”.",
    ),
  ] {
    edit_field(tab, field, text)
    expect complaint(tab) == message
    tab.click("Cancel")
  }

  for (name, line, message) in [
    ("Ash", "0, 2.51; 12, 2.51", "Ash has no soil."),
    ("topsoil", "0, 3; 12, 3", "Layer 4, “topsoil”, repeats the name"),
  ] {
    tab.click("Edit trench")
    type_layer(tab, 4, name, line)
    tab.click("Save")
    expect complaint(tab).starts_with(message)
    tab.click("Cancel")
  }

  // A new layer of the same name isn't the one that the clip lays.
  tab.click("Edit trench")
  tab.click("Remove layer 3")
  for is_replaced in [false, true] {
    if is_replaced { type_layer(tab, 3, "Topsoil", "0, 2.5; 12, 2.5") }
    tab.click("Save")
    expect complaint(tab).starts_with("A clip in the story “My story” lays a layer")
  }

  expect tab.stored(:local, "notebook") == saved
}
