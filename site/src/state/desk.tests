import test_tabs { BrowserTab, open_tab }
import ../reading { in_clip, story_titles, use_story_menu }

with test_tabs

const silt = "Brown silt settles"

// A tab that's frozen, or kept for the Back button, doesn't hear what other tabs save.
fn replace_unheard(tab: BrowserTab, before: Str, after: Str) {
  text = tab.stored(:local, "notebook") else panic("nothing has been saved")
  expect text.contains(before)
  tab.store(:local, "notebook", text.replace(before, after), is_heard: false)
}

test "Undo in a tab that was asleep keeps what another tab has saved since" {
  tab = open_tab("/")
  tab.press_in(in_clip(silt, ".clip"), "right")
  replace_unheard(tab, "One great king", "Two kings")
  tab.click("Undo")
  expect story_titles(tab)[1] == "Two kings"
}

test "an edit in a tab that was asleep keeps what another tab has done to that story" {
  tab = open_tab("/")
  use_story_menu(tab, "Make a copy")
  replace_unheard(tab, "chronicle 2", "chronicle, mended")
  tab.press_in(in_clip(silt, ".clip"), "right")
  expect story_titles(tab)[3] == "The temple chronicle, mended"
}
