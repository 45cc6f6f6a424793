import test_tabs { BrowserTab, css, open_blank_tab, open_tab }
import ../acting { add_clip, downloaded, enter, open_file, select, use_story_menu }
import ../reading { complaint, headlines, open_title, rows, story_titles }

with test_tabs

test "a story from bare rock lacks every layer, and gains them in order" {
  tab = open_tab("/")
  use_story_menu(tab, "Start from bare rock")
  expect open_title(tab) == "My story" and tab.is_visible(css(".nothing"))
  expect headlines(tab).count(headline => headline.ends_with("is missing")) == 6
  expect tab.texts(css(".likeness")) == ["Its finished section matches 0% of the wall."]

  for kind in ["Silt settles", "A bank is raised", "Silt settles"] { add_clip(tab, kind) }
  expect rows(tab)
    == ["Marsh clay settles 700–800", "First bank is raised 800–830", "Gray silt settles 830–930"]
}

test "copies are numbered, and a change to one leaves the others alone" {
  tab = open_tab("/")
  use_story_menu(tab, "Make a copy")
  select(tab, "Brown silt settles")
  enter(tab, "From", "1300")
  expect story_titles(tab)[3] == "The temple chronicle 2"
  expect tab.texts(css(".score")) == ["3 against", "2 against", "4 against", "1 against"]
}

test "a story needs a title, and Cancel keeps the old one" {
  tab = open_tab("/")
  use_story_menu(tab, "Rename…")
  tab.type("Title", "  ")
  expect tab.is_disabled("Save")
  tab.click("Cancel")
  use_story_menu(tab, "Rename…")
  expect tab.value("Title") == "The temple chronicle"
  tab.type("Title", " Mine ")
  tab.type("Its argument", "It was slow.")
  tab.click("Save")
  expect open_title(tab) == "Mine" and tab.texts(css("blockquote")) == ["It was slow."]
}

fn heading(tab: BrowserTab) -> (Text, Text) {
  (open_title(tab), tab.texts(css("blockquote")).join(""))
}

test "a rename is refused if another tab has changed the argument since its box was opened" {
  set_time_limit(120s)
  (first, second) = (open_tab("/"), open_tab("/"))
  for tab in [first, second] { use_story_menu(tab, "Rename…") }
  second.type("Its argument", "New argument")
  second.click("Save")
  first.type("Title", "Mine")
  first.click("Save")
  for tab in [first, second] {
    expect heading(tab) == ("The temple chronicle", "New argument")
  }

  expect complaint(first)
    == "Another tab has changed this story’s title or argument since the box was opened. Copy what you need, and cancel."
  expect first.value("Title") == "Mine"

  // Pressing again doesn't force it through.
  first.click("Save")
  expect heading(second) == ("The temple chronicle", "New argument")
  first.click("Cancel")
  use_story_menu(first, "Rename…")
  first.type("Title", "Mine")
  first.click("Save")
  for tab in [first, second] { expect heading(tab) == ("Mine", "New argument") }
}

test "a rename keeps a clip that another tab has moved meanwhile" {
  (first, second) = (open_tab("/"), open_tab("/"))
  use_story_menu(first, "Rename…")
  select(second, "Brown silt settles")
  enter(second, "From", "1300")
  first.type("Title", "Mine")
  first.click("Save")
  for tab in [first, second] {
    expect open_title(tab) == "Mine" and rows(tab)[7] == "Brown silt settles 1300–1500"
  }
}

test "a rename is one Undo, or none if it changes nothing, and its box closes if the story goes" {
  set_time_limit(120s)
  tab = open_tab("/")
  original = heading(tab)
  use_story_menu(tab, "Rename…")
  tab.click("Save")
  expect tab.count(css("dialog")) == 0 and tab.is_disabled("Undo")

  use_story_menu(tab, "Rename…")
  tab.type("Title", "Mine")
  tab.type("Its argument", "It was slow.")
  tab.click("Save")
  expect heading(tab) == ("Mine", "It was slow.")
  tab.click("Undo")
  expect heading(tab) == original and tab.is_disabled("Undo")

  use_story_menu(tab, "Rename…")
  tab.type("Title", "Mine")
  expect tab.count(css("dialog")) == 1
  use_story_menu(open_tab("/"), "Delete")
  expect tab.count(css("dialog")) == 0
  expect story_titles(tab) == ["One great king", "The builders’ drain"]
}

test "a deleted story comes back with Undo, and the last one can't be deleted" {
  tab = open_tab("/")
  use_story_menu(tab, "Delete")
  use_story_menu(tab, "Delete")
  tab.click("Story")
  expect story_titles(tab) == ["The builders’ drain"] and tab.is_disabled("Delete")
  tab.press("escape")
  tab.click("Undo")
  expect open_title(tab) == "One great king"
}

test "the originals come back beside the changed stories, and only once" {
  tab = open_tab("/")
  select(tab, "Brown silt settles")
  enter(tab, "From", "1300")
  use_story_menu(tab, "Bring back the originals")
  expect story_titles(tab)[3..] == ["The temple chronicle 2"] and headlines(tab).size == 3
  tab.click("Story")
  expect tab.is_disabled("Bring back the originals")
}

test "every trench can show a story that fits" {
  tab = open_tab("/")
  for trench in ["The east bank", "The sluice", "The breach"] {
    tab.click(trench)
    use_story_menu(tab, "Show a story that fits")
    expect tab.texts(css(".verdict h2")) == ["This story fits the evidence"]
  }
}

test "a downloaded story opens in a friend's browser, in its own trench" {
  mine = open_tab("/")
  mine.click("The breach")
  select(mine, "Brown silt settles")
  enter(mine, "From", "1650")
  text = downloaded(mine)

  theirs = open_tab("/", browser: "friend")
  open_file(theirs, mine.downloads()[0].name, text)
  expect open_title(theirs) == "Mended at once 2" and rows(theirs) == rows(mine)
}

test "a file that isn't a story, or has a clip that ends before it starts, is refused" {
  tab = open_tab("/")
  backward = downloaded(tab).replace(`"end":820`, `"end":700`)
  for (name, text) in [("notes.json", "\{}"), ("backward.json", backward)] {
    open_file(tab, name, text)
    expect tab.is_visible("{name} isn’t a story that this page can read.")
  }

  expect story_titles(tab).size == 3
}

test "a file is refused if its story has no title or over forty clips, or it's too large" {
  tab = open_tab("/")
  good = downloaded(tab)
  (before, after) = good.cut_text(`"clips":[`)
  clips = (after else "").strip_suffix("]}}") else panic("the file doesn't end with its clips")
  six_times = List.filled(6, clips).join(",")
  for (name, text) in [
    ("untitled.json", good.replace("The temple chronicle", " ")),
    ("crowded.json", "{before}\"clips\":[{six_times}]}}"),
    ("large.json", good.pad_end(100_001)),
  ] {
    open_file(tab, name, text)
    expect tab.is_visible("{name} isn’t a story that this page can read.")
  }

  expect story_titles(tab).size == 3
  five_times = List.filled(5, clips).join(",")
  open_file(tab, "full.json", "{before}\"clips\":[{five_times}]}}".pad_end(100_000))
  expect story_titles(tab).size == 4 and rows(tab).size == 40
}

test "a saved notebook that has no stories is passed over" {
  tab = open_blank_tab()
  tab.store(:local, "notebook", `{"stories":[],"next_id":0}`)
  tab.visit("/")
  expect story_titles(tab).size == 3
}
