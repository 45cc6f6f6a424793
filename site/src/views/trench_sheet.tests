import test_tabs { css, open_tab, role }
import ../acting { add_clip, enter, select }
import ../entering { type_line, type_north_cut, with_north_cut, with_story_and_bell }
import ../reading {
  complaint, culprits, find_rows, headlines, open_trench_title, rows, sheet_contacts, story_titles,
  trench_titles,
}

with test_tabs

test "the sheet shows North cut's wall and contacts as they're typed, with commas or tabs" {
  tab = open_tab("/")
  var walls = List<Text?>()
  for separator in [", ", "\t"] {
    type_north_cut(tab, separator: separator)
    expect sheet_contacts(tab) == [
      "Topsoil lies on Ditch fill 3.9 m Firm",
      "Topsoil lies on Blue clay 8.0 m Firm",
      "Topsoil fills a cut in Blue clay 0.1 m Doubtful",
      "Ditch fill fills a cut in Blue clay 3.9 m Firm",
      "Blue clay lies on Bedrock 12.0 m Firm",
    ]
    expect tab.count(css("dialog .bed")) == 3
    walls.push(tab.attribute(css("dialog .bed[data-layer=own_0]"), "d"))
    tab.click("Cancel")
  }

  expect walls[0] == walls[1]
    and (walls[0] else "").starts_with("M0 330.0 10 330.0 10 410.0 0 410.0Z")
  expect trench_titles(tab).size == 3 and tab.is_disabled("Undo")
}

test "a new trench has one empty story, and adding silt traces its layers in order" {
  tab = with_north_cut()
  expect open_trench_title(tab) == "North cut" and story_titles(tab) == ["My story"]
  expect headlines(tab).sorted()
    == ["Blue clay is missing", "Ditch fill is missing", "Topsoil is missing"]
  for (title, line) in [
    ("Blue clay settles", "0.00 1.50 12.00 1.50"),
    ("Ditch fill settles", "4.00 1.50 8.00 1.50"),
    ("Topsoil settles", "0.00 2.50 12.00 2.50"),
  ] {
    add_clip(tab, "Silt settles")
    tab.click("Its line, in meters")
    fields = ["Left end", "Left level", "Right end", "Right level"].map(field => tab.value(field))
    expect tab.texts(css(".selected .title")) == [title] and fields.join(" ") == line
  }

  expect tab.texts(css(".inspector option")) == ["Blue clay", "Ditch fill", "Topsoil"]
  tab.click("Story")
  expect tab.texts(role(:menuitem))
    == ["Start from bare rock", "Make a copy", "Rename…", "Download", "Delete"]
}

test "the story fits North cut and its bell, until the topsoil comes too soon" {
  tab = with_story_and_bell()
  expect tab.has_text(css(".agreement"), "all 4 recorded contacts")
  expect find_rows(tab) == ["Bronze bell Ditch fill 1150 Sealed in 1200"]
  select(tab, "Topsoil settles")
  enter(tab, "From", "1120")
  expect headlines(tab) == ["Ditch fill is sealed 30 years too soon"]
  expect culprits(tab) == ["Ditch fill settles", "Topsoil settles"]

  // Each trench's stories are drawn and named by its own layers.
  tab.click("The sluice")
  expect rows(tab)[0] == "Marsh clay settles 710–820"
  tab.click("North cut")
  tab.reload()
  expect rows(tab)[0] == "Blue clay settles 800–900" and headlines(tab).size == 1
}

test "a layer is drawn in the color and the texture that it's given" {
  tab = open_tab("/")
  type_north_cut(tab)
  tab.type("Color of layer 2", "#123456")
  tab.type("Texture of layer 2", "peat")
  tab.click("Save")
  tab.click("As found")
  expect tab.attribute(css("#wall [data-layer=own_1]"), "fill") == "#123456ff"
  expect tab.attribute(css("#wall [data-layer=own_1] + path"), "fill") == "url(#texture-peat)"
}

test "a sheet that's refused says why, and keeps what was typed" {
  set_time_limit(120s)
  tab = open_tab("/")
  type_north_cut(tab)
  long = "x".repeat(41)
  for (field, text, message) in [
    ("Title", " ", "The trench needs a title."),
    ("Title", long, "The title is over 40 characters."),
    ("Bedrock’s line", "1, 0.5; 12, 0.5", "Bedrock, row 1: it must start at 0 m along."),
    ("Name of layer 2", "", "Layer 2 needs a name."),
    ("Name of layer 2", long, "The name of layer 2, “{long}”, is over 40 characters."),
    (
      "Name of layer 2",
      " BEDROCK",
      "Layer 2, “BEDROCK”, repeats the name of another layer or of the bedrock.",
    ),
    ("Top of layer 2", "4, 1.5", "Ditch fill needs at least 2 rows."),
  ] {
    good = tab.value(field)
    type_line(tab, field, text)
    tab.click("Save")
    expect complaint(tab) == message and tab.value(field) == text.replace("; ", "\n")
    tab.type(field, good)
    expect complaint(tab) == ""
  }

  expect tab.stored(:local, "notebook") is none
}

test "a sheet has 1 to 20 layers" {
  set_time_limit(120s)
  tab = open_tab("/")
  tab.click("New trench")
  expect tab.is_disabled("Remove layer 1")
  for _ in 1..20 { tab.click("Add a layer") }
  expect tab.is_disabled("Add a layer") and not tab.is_disabled("Remove layer 20")
}

test "Escape closes a blank sheet, and asks before it throws any typing away" {
  tab = open_tab("/")
  tab.click("New trench")
  tab.press("escape")
  expect tab.count(css("dialog")) == 0
  tab.click("New trench")
  tab.type("Title", "Pit")
  tab.press("escape")
  tab.click("Keep it")
  expect tab.value("Title") == "Pit"
  tab.press("escape")
  tab.click("Discard")
  expect tab.count(css("dialog")) == 0
}

test "creating a trench is one Undo, and a title that's taken gets a number" {
  tab = with_north_cut()
  type_north_cut(tab)
  tab.click("Save")
  expect trench_titles(tab)[3..] == ["North cut", "North cut 2"]
  tab.click("Undo")
  expect trench_titles(tab)[3..] == ["North cut"]
  tab.click("Redo")
  expect open_trench_title(tab) == "North cut 2"
}
