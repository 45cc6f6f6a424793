import test_tabs { BrowserTab, css, open_blank_tab, open_tab, role }
import ../acting { add_clip, downloaded, open_file, select, use_story_menu }
import ../entering {
  clay_line, edit_field, paste_rows, record_find, two_tabs, type_bell, type_line, with_north_cut,
}
import ../reading { complaint, in_clip, open_title, open_trench_title, rows, story_titles }
import ../rules/surveys { bell, bell_row, north_cut, north_cut_story }

with test_tabs

const silt = "Brown silt settles"

// A tab that's frozen, or kept for the Back button, doesn't hear what other tabs save.
fn replace_unheard(tab: BrowserTab, before: Str, after: Str) {
  text = tab.stored(:local, "notebook") else panic("nothing has been saved")
  expect text.contains(before)
  tab.store(:local, "notebook", text.replace(before, after), is_heard: false)
}

test "Undo in a tab that was asleep keeps what another tab has saved since" {
  tab = open_tab("/")
  tab.press_in(in_clip(silt, ".clip"), "right")
  replace_unheard(tab, "One great king", "Two kings")
  tab.click("Undo")
  expect story_titles(tab)[1] == "Two kings"
}

test "an edit in a tab that was asleep keeps what another tab has done to that story" {
  tab = open_tab("/")
  use_story_menu(tab, "Make a copy")
  replace_unheard(tab, "chronicle 2", "chronicle, mended")
  tab.press_in(in_clip(silt, ".clip"), "right")
  expect story_titles(tab)[3] == "The temple chronicle, mended"
  expect tab.is_visible("Another tab has changed this story. Look it over, and try again.")
  expect rows(tab)[7] == "{silt} 1180–1500"
  tab.press("right")
  expect rows(tab)[7] == "{silt} 1185–1505"
}

test "an edit in a tab that was asleep is made, and can be undone, if its story is as it was" {
  tab = open_tab("/")
  tab.press_in(in_clip(silt, ".clip"), "right")
  replace_unheard(tab, "One great king", "Two kings")
  tab.press("right")
  expect rows(tab)[7] == "{silt} 1190–1510"
  tab.click("Undo")
  expect rows(tab)[7] == "{silt} 1185–1505" and tab.is_disabled("Undo")
}

test "edits that couldn't be saved aren't taken for a tab that's out of date" {
  tab = open_tab("/")
  tab.press_in(in_clip(silt, ".clip"), "right")
  tab.set_storage_full(true)
  use_story_menu(tab, "Make a copy")
  tab.press_in(in_clip(silt, ".clip"), "right")
  tab.set_storage_full(false)
  tab.press("right")
  tab.reload()
  acting.open_story(tab, "The temple chronicle 2")
  expect rows(tab)[7] == "{silt} 1195–1515"
}

// Each way in which the page writes to the notebook.
type Deed =
  | nudge
  | new_clip
  | rename
  | duplicate
  | delete
  | record
  | paste
  | forget
  | go_back
  | go_forward

fn Deed.carry_out(self, tab: BrowserTab) {
  match self {
    :nudge => tab.press_in(in_clip(silt, ".clip"), "right")
    :new_clip => add_clip(tab, "A channel is dug")
    :rename => {
      use_story_menu(tab, "Rename…")
      tab.type("Title", "Mine")
      tab.click("Save")
      if tab.is_visible("Cancel") { tab.click("Cancel") }
    }
    :duplicate => use_story_menu(tab, "Make a copy")
    :delete => use_story_menu(tab, "Delete")
    :record => record_find(tab, "Button", "900")
    :paste => paste_rows(tab, ["Iron key, 1250, Gray silt, 2, 1.8"])
    :forget => tab.click("Remove Ring")
    :go_back => tab.click("Undo")
    :go_forward => tab.click("Redo")
  }
}

test "nothing that's done or undone in a tab that was asleep erases another tab's work" {
  set_time_limit(120s)
  deed = each(Deed.all)

  // These words are in the open story, and in one of its rivals.
  words = each("The monks wrote", "in a single reign")

  tab = open_tab("/")
  record_find(tab, "Ring", "900")
  select(tab, silt)
  for key in ["right", "ctrl+z"] { tab.press(key) }
  replace_unheard(tab, words, "News from elsewhere")
  deed.carry_out(tab)
  loop {
    expect (tab.stored(:local, "notebook") else "").contains("News from elsewhere")
    if tab.is_disabled("Undo") { break }
    tab.click("Undo")
  }
}

test "a new story doesn't take the place of one that was undone, in a tab that had that open" {
  (first, second) = (open_tab("/"), open_tab("/"))
  use_story_menu(first, "Make a copy")
  acting.open_story(second, "The temple chronicle 2")
  first.click("Undo")
  expect open_title(second) == "The temple chronicle"
  use_story_menu(first, "Start from bare rock")
  expect open_title(second) == "The temple chronicle"
}

test "two stories that were saved with the same id are still changed and deleted one at a time" {
  tab = open_tab("/")
  use_story_menu(tab, "Make a copy")
  replace_unheard(tab, `"id":1,`, `"id":0,`)
  tab.reload()
  tab.click("The sluice")
  tab.click("The east bank")
  tab.press_in(in_clip(silt, ".clip"), "right")
  use_story_menu(tab, "Delete")
  expect story_titles(tab) == ["One great king", "The builders’ drain", "The temple chronicle 2"]
}

test "someone whose notebook can't be read is told so" {
  tab = open_tab("/")
  use_story_menu(tab, "Make a copy")
  expect tab.texts(role(:alert)) == []
  replace_unheard(tab, `"end":1280`, `"end":1281`)
  tab.reload()
  expect story_titles(tab).size == 3
  expect tab.texts(role(:alert)).any(text => text.starts_with("Your saved work couldn’t be read"))
}

test "whatever is wrong with a saved notebook, its owner can download all of it" {
  set_time_limit(120s)
  (before, after) = each(
    (`"end":1280`, `"end":1281`),
    ("lotus_peat", "volcanic_ash"),
    (`"trench":"breach"`, `"trench":"sluice"`),
    (`"next_id":10}`, `"next_`),
  )

  tab = open_tab("/")
  use_story_menu(tab, "Make a copy")
  replace_unheard(tab, before, after)
  damaged = tab.stored(:local, "notebook")
  tab.reload()
  tab.click("Download what was saved")
  expect tab.downloads()[0].text() == damaged

  // Work goes on, and the browser keeps the old text aside.
  use_story_menu(tab, "Make a copy")
  expect tab.texts(role(:alert)) == [] and tab.stored(:local, "notebook.unread") == damaged
}

test "an open sheet can't strand a find that another tab records meanwhile" {
  (first, second) = two_tabs()
  first.click("Edit trench")
  type_line(first, "Top of layer 1", clay_line.replace("0.9", "1.3"))
  type_bell(second)
  second.click("Add to the record")
  first.click("Save")
  expect complaint(first).starts_with("The find “Bronze bell”")
}

test "an open sheet doesn't save over what another tab has done to its trench" {
  is_deleted = each(false, true)
  (first, second) = two_tabs()
  first.click("Edit trench")
  first.type("Title", "Mine")
  if is_deleted { second.click("Delete trench") } else { edit_field(second, "Title", "Theirs") }
  first.click("Save")
  expect complaint(first).starts_with("Another tab") and first.value("Title") == "Mine"
  expect open_trench_title(first) == if is_deleted { "The east bank" } else { "Theirs" }
}

test "a find that's being recorded doesn't go to another trench when its own is deleted" {
  (first, second) = two_tabs()
  type_bell(first)
  second.click("Delete trench")
  expect not first.is_visible("Add to the record") and open_trench_title(first) == "The east bank"
}

test "a tab that was asleep doesn't record a find on a wall that has changed" {
  tab = with_north_cut()
  type_bell(tab)
  replace_unheard(tab, `"height":900`, `"height":1300`)
  tab.click("Add to the record")
  expect tab.has_text(css(".spot"), "in the blue clay")
  expect not (tab.stored(:local, "notebook") else "").contains("Bronze bell")
}

test "a tab that was asleep doesn't add to a trench that has changed, or delete unseen work" {
  set_time_limit(120s)
  (before, after, deed) = each(
    (`"id":0,"name":"Blue clay"`, `"id":7,"name":"Blue clay"`, "clip"),
    (`"id":0,"name":"Blue clay"`, `"id":7,"name":"Blue clay"`, "copy"),
    ("My story", "Their story", "delete"),
  )

  tab = with_north_cut()
  replace_unheard(tab, before, after)
  theirs = tab.stored(:local, "notebook")
  match deed {
    "clip" => add_clip(tab, "Silt settles")
    "copy" => use_story_menu(tab, "Make a copy")
    else => tab.click("Delete trench")
  }

  expect tab.is_visible("Another tab has changed this trench. Look it over, and try again.")
  expect tab.stored(:local, "notebook") == theirs and tab.is_disabled("Undo")
}

// Each change that can be made in a measured trench, apart from an edit of its sheet.
type Request =
  | move_clip
  | rename_story
  | copy_story
  | delete_story
  | delete_trench
  | record_find
  | paste_find
  | remove_find
  | open_story_file
  | open_trench_file

fn Request.make(self, tab: BrowserTab) {
  match self {
    :move_clip => tab.press_in(in_clip("Blue clay settles", ".clip"), "right")
    :rename_story => {
      use_story_menu(tab, "Rename…")
      tab.type("Title", "Mine")
      tab.click("Save")
    }
    :copy_story => use_story_menu(tab, "Make a copy")
    :delete_story => use_story_menu(tab, "Delete")
    :delete_trench => tab.click("Delete trench")
    :record_find => record_find(tab, "Button", "900")
    :paste_find => paste_rows(tab, ["Bead, 850, Blue clay, 2, 1"])
    :remove_find => tab.click("Remove Bronze bell")
    :open_story_file => open_file(
      tab,
      "story.json",
      `{"trench":"sluice","account":{"title":"Mine","argument":"","clips":[]}}`,
    )
    :open_trench_file => open_file(tab, "trench.json", downloaded(tab))
  }
}

// What another tab has changed, unheard.
table News | before: Str             | after: Str {
  layer    | "Ditch fill"            | "Their fill"
  clip     | `"start":800,"end":900` | `"start":805,"end":905`
  find     | "Ring"                  | "Their ring"
}

// What the tab says has changed, or none if it goes ahead.
table warning_for(request: Request, news: News) -> Str? {
  :remove_find or :open_story_file or :open_trench_file | _ => none
  _                           | :layer                      => "trench"
  :delete_trench              | _                           => "trench"
  :move_clip or :delete_story | :clip                       => "story"
  _                           | _                           => none
}

test "a tab that was asleep refuses just the changes that rest on what it hasn't seen" {
  set_time_limit(120s)
  (request, news) = (each(Request.all), each(News.all))
  var notebook = Notebook()
  account = Account { title: "Ours", argument: "", clips: north_cut_story()[..1] }
  _ = notebook.add_trench(
    north_cut(),
    [bell(), Find { ..bell(), name: "Ring" }],
    [account, account],
  )
  tab = open_blank_tab()
  tab.store(:local, "notebook", json.encode(notebook))
  tab.visit("/")
  tab.click("North cut")
  replace_unheard(tab, news.before, news.after)
  theirs = tab.stored(:local, "notebook")
  request.make(tab)

  warning = warning_for(request, news)
  expect (tab.stored(:local, "notebook") == theirs) == (warning is not none)
  for what in ["trench", "story"] {
    expect tab.is_visible("Another tab has changed this {what}. Look it over, and try again.")
      == (warning == what)
  }
}

// Each place where something is typed, and only saved later.
type Form = renaming | clip_name | clip_year | sheet | one_find | register

fn Form.fill_in(self, tab: BrowserTab) {
  if self is :clip_name | :clip_year { select(tab, "Blue clay settles") }
  match self {
    :renaming => {
      use_story_menu(tab, "Rename…")
      tab.type("Title", "Mine")
    }
    :clip_name => tab.type("Clip name", "Mine")
    :clip_year => tab.type("From", "750")
    :sheet => {
      tab.click("Edit trench")
      tab.type("Name of layer 3", "Mine")
    }
    :one_find => type_bell(tab)
    :register => {
      tab.click("Paste finds")
      tab.type("Rows from your register", bell_row)
    }
  }
}

fn Form.submit(self, tab: BrowserTab) {
  match self {
    :renaming | :sheet => tab.click("Save")
    :one_find | :register => tab.click("Add to the record")
    :clip_name | :clip_year => tab.press("enter")
  }
}

// North cut, whose story has an argument and a clip.
fn saved_notebook() -> Text {
  var notebook = Notebook()
  account = Account { title: "Our story", argument: "Our reasons", clips: north_cut_story()[..1] }
  _ = notebook.add_trench(north_cut(), [], [account])
  json.encode(notebook)
}

test "nothing that was typed before another tab's change erases it, heard or not" {
  set_time_limit(120s)
  (form, is_heard) = (each(Form.all), each(true, false))
  (before, after) = each(
    ("Our story", "Their story"),
    ("Our reasons", "Their reasons"),
    (`"start":800,"end":900`, `"start":805,"end":905`),
    ("Ditch fill", "Their fill"),
  )

  tab = open_blank_tab()
  tab.store(:local, "notebook", saved_notebook())
  tab.visit("/")
  tab.click("North cut")
  form.fill_in(tab)
  expect saved_notebook().contains(before) and not saved_notebook().contains(after)
  tab.store(:local, "notebook", saved_notebook().replace(before, after), is_heard: is_heard)
  form.submit(tab)
  expect (tab.stored(:local, "notebook") else "").contains(after)
}

test "a tab that was asleep renames a story whose clips have moved, but not one that's reworded" {
  set_time_limit(120s)
  (before, after, is_saved) = each(
    (`"start":1180,"end":1500`, `"start":1185,"end":1500`, true),
    ("The monks wrote", "The nuns wrote", false),
    ("The temple chronicle", "Theirs", false),
  )

  tab = open_tab("/")
  record_find(tab, "Ring", "900")
  use_story_menu(tab, "Rename…")
  tab.type("Title", "Mine")
  replace_unheard(tab, before, after)
  theirs = tab.stored(:local, "notebook") else ""
  tab.click("Save")
  expect tab.stored(:local, "notebook")
    == if is_saved { theirs.replace("The temple chronicle", "Mine") } else { theirs }
  expect complaint(tab).starts_with("Another tab has changed") == not is_saved
}

test "a tab that was asleep doesn't rename another story in place of one that's been deleted" {
  tab = open_tab("/")
  use_story_menu(tab, "Make a copy")
  use_story_menu(tab, "Rename…")
  tab.type("Title", "Mine")
  tab.store(:local, "notebook", json.encode(Notebook()), is_heard: false)
  tab.click("Save")
  expect tab.is_visible("Another tab has changed this story. Look it over, and try again.")
  expect tab.stored(:local, "notebook") == json.encode(Notebook())
}

test "two tabs that paste from one register record each find once" {
  (first, second) = two_tabs()
  first.click("Paste finds")
  first.type("Rows from your register", "{bell_row}\nPipe, 1620, Topsoil, 10, 2.2")
  paste_rows(second, [bell_row, "Bead, 850, Blue clay, 2, 1"])
  first.click("Add to the record")
  expect first.is_visible("1 find added, 1 already recorded")
  expect second.texts(css(".find-name")) == ["Pipe", "Bronze bell", "Bead"]
  first.click("Undo")
  expect second.texts(css(".find-name")) == ["Bronze bell", "Bead"] and first.is_disabled("Undo")
}

test "a tab that was asleep skips the finds that were recorded meanwhile" {
  tab = with_north_cut()
  paste_rows(tab, [bell_row.replace("Bronze", "Iron")])
  replace_unheard(tab, "Iron bell", "Bronze bell")
  paste_rows(tab, [bell_row])
  expect tab.is_visible("0 finds added, 1 already recorded")
  expect tab.texts(css(".find-name")) == ["Bronze bell"]
}

test "a tab that was asleep doesn't paste onto a wall that has changed, and keeps the rows" {
  tab = with_north_cut()
  replace_unheard(tab, `"height":900`, `"height":1300`)
  theirs = tab.stored(:local, "notebook")
  paste_rows(tab, [bell_row])
  expect tab.is_visible("Another tab has changed this trench. Look it over, and try again.")
  tab.click("Add to the record")
  expect complaint(tab).ends_with("The wall has the blue clay there.")
  expect tab.stored(:local, "notebook") == theirs
}

test "rows that are being pasted don't go to another trench when their own is deleted" {
  (first, second) = two_tabs()
  first.click("Paste finds")
  expect first.is_visible("Add to the record")
  second.click("Delete trench")
  expect not first.is_visible("Add to the record") and open_trench_title(first) == "The east bank"
}
