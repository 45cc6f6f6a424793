import test_tabs { css, open_tab }
import ../acting { drag, open_story, pull }
import ../reading { headlines, in_clip, rows }

with test_tabs

const silt = "Brown silt settles"

test "dragging two clips later mends the chronicle" {
  tab = open_tab("/")
  drag(tab, silt, ".clip", 85)
  expect headlines(tab)
    == ["Gray silt is sealed 40 years too soon", "Second bank is sealed 5 years too soon"]
  drag(tab, silt, ".grip.start", 5)
  drag(tab, "Channel sand settles", ".clip", 40)
  expect rows(tab)[7] == "{silt} 1270–1585"
  expect tab.texts(css(".verdict h2")) == ["This story fits the evidence"]
  expect tab.has_text(css(".agreement"), "all 14 recorded contacts, and each of the 6 finds")
  expect tab.is_visible("It fits. Now mend one of its rivals.")
  expect tab.texts(css(".score"))[0] == "fits" and tab.count(css(".pin, .blamed")) == 0
}

test "a clip stops at the end of the timeline, and its ends can't cross" {
  tab = open_tab("/")
  drag(tab, silt, ".clip", 400)
  expect rows(tab)[7] == "{silt} 1380–1700"
  drag(tab, silt, ".grip.end", -600)
  expect rows(tab)[7] == "{silt} 1380–1385"
}

test "a drag shows its verdict as it goes, and Escape takes it back" {
  tab = open_tab("/")
  pull(tab, silt, ".clip", 100)
  expect headlines(tab).size == 1
  tab.press("escape")
  tab.pointer_up()
  expect rows(tab)[7] == "{silt} 1180–1500" and headlines(tab).size == 3
  expect tab.is_disabled("Undo")
}

test "the rows keep their places during a drag, and are put in order after it" {
  tab = open_tab("/")
  pull(tab, silt, ".clip", -480)
  expect rows(tab)[7] == "{silt} 700–1020"
  tab.pointer_up()
  expect rows(tab)[0] == "{silt} 700–1020"
}

test "a touch that's interrupted changes nothing" {
  tab = open_tab("/")
  tab.finger_down(in_clip(silt, ".clip"), 20.0, 8.0)
  tab.finger_move(in_clip(silt, ".lane"), 450.0, 12.0)
  expect rows(tab)[7] != "{silt} 1180–1500"
  tab.cancel_touch()
  expect rows(tab)[7] == "{silt} 1180–1500"
}

test "a click selects a clip, and isn't a step to undo" {
  tab = open_tab("/")
  tab.click(in_clip(silt, ".clip"))
  expect tab.texts(css(".selected .title")) == [silt] and tab.is_disabled("Undo")
  open_story(tab, "One great king")
  expect tab.count(css(".selected")) == 0
}

test "the arrow keys move a clip past its neighbors, and with Shift they stretch it" {
  tab = open_tab("/")
  tab.focus(in_clip("Feeder channel is dug", ".clip"))
  for _ in 0..6 { tab.press("right") }
  tab.press("shift+right")
  expect rows(tab)[4] == "Feeder channel is dug 1020–1045"
}

test "Undo goes back to the story that it changes, and Redo makes the change again" {
  tab = open_tab("/")
  tab.press_in(in_clip(silt, ".clip"), "right")
  tab.click("The breach")
  tab.click("Undo")
  expect rows(tab)[7] == "{silt} 1180–1500" and tab.is_disabled("Undo")
  tab.click("Redo")
  expect rows(tab)[7] == "{silt} 1185–1505"
  tab.reload()
  expect rows(tab)[7] == "{silt} 1185–1505"
}

test "two tabs keep each other's edits, and neither can undo the other's" {
  (first, second) = (open_tab("/"), open_tab("/"))
  open_story(second, "One great king")
  first.press_in(in_clip(silt, ".clip"), "right")
  second.press_in(in_clip(silt, ".clip"), "left")
  expect first.is_disabled("Undo") and rows(first)[7] == "{silt} 1185–1505"
  open_story(first, "One great king")
  expect rows(first)[7] == "{silt} 1495–1675"
}

test "another tab's edit ends a drag, which then saves nothing" {
  (first, second) = (open_tab("/"), open_tab("/"))
  pull(first, silt, ".clip", 100)
  second.press_in(in_clip(silt, ".clip"), "left")
  first.pointer_up()
  expect rows(first)[7] == "{silt} 1175–1495"
}

test "another tab may remove the very clip that's being dragged" {
  (first, second) = (open_tab("/"), open_tab("/"))
  pull(first, silt, ".clip", 100)
  second.click(in_clip(silt, ".clip"))
  second.click("Remove")
  first.pointer_up()
  expect rows(first).size == 7 and rows(first) == rows(second)
}

test "a second finger doesn't take over a drag" {
  tab = open_tab("/")
  tab.finger_down(in_clip(silt, ".clip"), 20.0, 8.0)
  tab.finger_move(in_clip(silt, ".clip"), 50.0, 8.0)
  dragged = rows(tab)
  tab.finger_down(in_clip("Gray silt settles", ".clip"), 20.0, 8.0, finger: 2)
  tab.finger_move(in_clip("Gray silt settles", ".clip"), 60.0, 8.0, finger: 2)
  tab.finger_up(finger: 2)
  tab.finger_up()
  tab.reload()
  expect rows(tab) == dragged and dragged[7] != "{silt} 1180–1500"
}
