import test_tabs { css, open_tab, role, wait }
import ./acting { add_silt, enter, open_story, select }
import ./entering { paste_rows, type_trench, with_story_and_bell }
import ./reading { culprits, fits, has_bed, headlines, in_clip, rows, sheet_contacts, year }

with test_tabs

test "the page opens on a finished wall, with its clips in the order of their starts" {
  tab = open_tab("/")
  expect year(tab) == "1700 CE" and tab.count(css("#wall .bed")) == 6
  open_story(tab, "One great king")
  expect rows(tab)[..4] == [
    "Marsh clay settles 720–850",
    "First bank is raised 860–890",
    "Second bank is raised 890–920",
    "Gray silt settles 930–1130",
  ]
}

test "the example in README.md runs as it's shown" {
  set_time_limit(120s)
  tab = open_tab("/")
  type_trench(tab, [("Clay", "0, 1; 12, 1"), ("Topsoil", "0, 2; 12, 2")], title: "Pond")
  expect sheet_contacts(tab)
    == ["Topsoil lies on Clay 12.0 m Firm", "Clay lies on Bedrock 12.0 m Firm"]
  tab.click("Save")
  expect headlines(tab) == ["Clay is missing", "Topsoil is missing"]

  add_silt(tab, 2)
  expect rows(tab) == ["Clay settles 700–800", "Topsoil settles 800–900"] and fits(tab)

  paste_rows(tab, ["Coin, 890, Clay, 6, 0.8"])
  expect headlines(tab) == ["Clay is sealed 90 years too soon"]
  expect tab.texts(css(".finding p")) == [
    "Coin, found inside it, can’t have been made before 890. This story covers that soil in 800.",
  ]
  expect culprits(tab) == ["Clay settles", "Topsoil settles"]

  select(tab, "Topsoil settles")
  enter(tab, "From", "900")
  expect rows(tab) == ["Clay settles 700–800", "Topsoil settles 900–1000"] and fits(tab)
}

test "scrubbing back takes away the layers that weren't yet laid" {
  tab = open_tab("/")
  tab.type("Year", "1180")
  expect has_bed(tab, "second_bank") and not has_bed(tab, "brown_silt")
  tab.type("Year", "1185")
  expect has_bed(tab, "brown_silt")
  tab.click("Go to the start")
  expect tab.count(css("#wall .bed")) == 0
}

test "playing from the end starts over, and goes at 80 years a second" {
  tab = open_tab("/")
  tab.click("Play")
  wait(1050ms)
  tab.click("Pause")
  wait(1s)
  expect year(tab) == "780 CE"
}

test "playing stops at the end, or when someone scrubs" {
  tab = open_tab("/")
  tab.type("Year", "1680")
  tab.click("Play")
  wait(1s)
  expect year(tab) == "1700 CE" and tab.is_visible("Play")

  tab.click("Play")
  tab.type("Year", "900")
  wait(1s)
  expect year(tab) == "900 CE" and tab.is_visible("Play")
}

test "the open trench and story are still open after a reload" {
  tab = open_tab("/")
  tab.click("The sluice")
  open_story(tab, "It never ran dry")
  tab.reload()
  expect rows(tab).size == 9 and has_bed(tab, "causeway")
}

test "nothing spills off a phone or a tablet, even with a clip selected" {
  tab = open_tab("/")
  tab.click("The breach")
  select(tab, "Brown silt settles")
  for width in [360, 700, 1000] {
    tab.resize(width, 800)
    expect not tab.overflows_horizontally(css("html"))
  }
}

test "editing goes on when the browser's storage is full" {
  tab = open_tab("/")
  tab.set_storage_full(true)
  select(tab, "Brown silt settles")
  tab.click("Remove")
  expect rows(tab).size == 7 and tab.is_visible(role(:alert))
  tab.click("Undo")
  expect rows(tab).size == 8
}

test "random use never breaks the page" {
  set_time_limit(120s)
  open_tab("/").run_random_steps(80)
}

test "random use never breaks a measured trench, or its sheet" {
  set_time_limit(120s)
  is_editing = each(false, true)
  tab = with_story_and_bell()
  if is_editing { tab.click("Edit trench") }
  tab.run_random_steps(40)
}

test "a clip and the playhead are drawn at their years, and soil in its layer's color" {
  tab = open_tab("/")
  tab.type("Year", "950")
  expect tab.attribute(css(".playhead"), "style") == "left: 25%;"
  expect tab.attribute(in_clip("Brown silt settles", ".extent"), "style")
    == "left: 48%; right: 20%;"
  expect tab.attribute(css("#wall .bed[data-layer=gray_silt]"), "fill") == "#a3a596ff"
}
