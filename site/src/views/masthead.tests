import test_tabs { css }
import ../entering { with_north_cut, with_story_and_bell }
import ../reading { find_rows, headlines, open_trench_title, rows, trench_titles }

with test_tabs

test "the invented trenches can't be changed" {
  tab = with_north_cut()
  expect tab.is_visible("Edit trench") and tab.is_visible("Delete trench")
  tab.click("The breach")
  expect not tab.is_visible("Edit trench") and not tab.is_visible("Delete trench")
}

test "a deleted trench takes its story and its find, and one Undo brings them all back" {
  tab = with_story_and_bell()
  tab.click("Delete trench")
  expect trench_titles(tab).size == 3 and open_trench_title(tab) == "The east bank"
  expect tab.texts(css(".score")) == ["3 against", "2 against", "4 against"]
  saved = tab.stored(:local, "notebook") else ""
  expect not saved.contains("Bronze bell") and not saved.contains(`"own"`)
  tab.click("Undo")
  expect open_trench_title(tab) == "North cut" and rows(tab).size == 4 and headlines(tab) == []
  expect find_rows(tab) == ["Bronze bell Ditch fill 1150 Sealed in 1200"]
  tab.click("Redo")
  expect trench_titles(tab).size == 3
}
