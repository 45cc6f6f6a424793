// The page takes a measured trench's cuts exactly to their lines. It takes a cut to test this,
// since a measured layer's deposit has no ripple even where one is asked for.
import test_tabs { BrowserTab, css, open_tab }
import ../acting { add_clip, add_silt, enter_line, use_story_menu }
import ../entering { type_trench }
import ../reading { contact_rows, fits, headlines }

with test_tabs

const wear = "The surface wears away"
const channel = "A channel is dug"

// The wall has 2 cm of ash, which a ripple would cut through. In the story, the ash settles up to
// 1.2 m, and is then cut down to `level` and covered.
fn with_cut_ash(face: Str, cut: Str, level: Str = "1.02") -> BrowserTab {
  tab = open_tab("/")
  type_trench(tab, [
    ("Clay", "0, 1; 12, 1"),
    ("Ash", "0, 1.02, {face}; 12, 1.02, {face}"),
    ("Topsoil", "0, 2; 12, 2"),
  ])
  tab.click("Save")
  add_silt(tab, 2)
  enter_line(tab, [("Left level", "1.2"), ("Right level", "1.2")])
  add_clip(tab, cut)
  enter_line(tab, [
    ("Left end", "0"),
    ("Right end", "12"),
    ("Left level", level),
    ("Right level", level),
  ])
  add_silt(tab, 1)
  tab
}

test "the true story of ash that was cut down to 2 cm fits" {
  set_time_limit(120s)
  (face, cut, lying) =
    each(("worn", wear, "lies on a worn face of"), ("dug", channel, "fills a cut in"))
  tab = with_cut_ash(face, cut)
  expect headlines(tab) == [] and fits(tab)
  expect tab.texts(css(".likeness")) == ["Its finished section matches 100% of the wall."]
  expect contact_rows(tab) == [
    "Topsoil {lying} Ash 12.0 m Agrees",
    "Ash lies on Clay 12.0 m Agrees",
    "Clay lies on Bedrock 12.0 m Agrees",
  ]
}

test "that story fits in its tab, whether or not that's open" {
  set_time_limit(120s)
  (face, cut) = each(("worn", wear), ("dug", channel))
  tab = with_cut_ash(face, cut)
  use_story_menu(tab, "Make a copy")
  expect tab.texts(css(".score")) == ["fits", "fits"]
}

test "the picture of an earlier year has the worn ash all along the wall" {
  set_time_limit(120s)
  tab = with_cut_ash("worn", wear)
  tab.type("Year", "1200")

  // These are 1, 5 and 10 m along, and 1.01 m up.
  for x in [100.0, 500.0, 1000.0] {
    tab.point_at(css("#wall"), x, 369.2)
    expect tab.texts(css(".probe strong")) == ["Ash settles"]
  }
}

test "wear down to the top of the clay leaves no ash" {
  set_time_limit(120s)
  tab = with_cut_ash("worn", wear, level: "1")
  expect headlines(tab) == ["Ash is missing", "Topsoil has a contact that nobody found"]
}
