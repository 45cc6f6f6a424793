// The page takes a measured trench's cuts exactly to their lines. It takes a cut to test this,
// since a measured layer's deposit has no ripple even where one is asked for.
import json
import test_tabs { BrowserTab, css, open_blank_tab, open_tab }
import ../acting { add_clip, add_silt, enter_line, select, use_story_menu }
import ../drawing/frame
import ../drawing/strata { skyline, strata_of }
import ../entering { type_trench }
import ../reading { contact_rows, fits, headlines }
import ../rules/accounts { Account }
import ../rules/clips { Clip, Line, Span }
import ../rules/column { Face }
import ../rules/measures { Point, Year, nearest_step }
import ../rules/profiles { Row }
import ../rules/section { Section }
import ../rules/sketches { flat }
import ../rules/survey { Survey }
import ../rules/surveys { clay, level, stratum, topsoil }
import ../rules/walls
import ../state/notebook { Notebook }

with test_tabs

const wear = "The surface wears away"
const channel = "A channel is dug"

// The wall has 2 cm of ash, which a ripple would cut through. In the story, the ash settles up to
// 1.2 m, and is then cut down to `floor` and covered.
fn with_cut_ash(face: Str, cut: Str, floor: Str = "1.02") -> BrowserTab {
  tab = open_tab("/")
  type_trench(tab, [
    ("Clay", "0, 1; 12, 1"),
    ("Ash", "0, 1.02, {face}; 12, 1.02, {face}"),
    ("Topsoil", "0, 2; 12, 2"),
  ])
  tab.click("Save")
  add_silt(tab, 2)
  enter_line(tab, [("Left level", "1.2"), ("Right level", "1.2")])
  add_clip(tab, cut)
  enter_line(tab, [
    ("Left end", "0"),
    ("Right end", "12"),
    ("Left level", floor),
    ("Right level", floor),
  ])
  add_silt(tab, 1)
  tab
}

test "the true story of ash that was cut down to 2 cm fits" {
  set_time_limit(120s)
  (face, cut, lying) =
    each(("worn", wear, "lies on a worn face of"), ("dug", channel, "fills a cut in"))
  tab = with_cut_ash(face, cut)
  expect headlines(tab) == [] and fits(tab)
  expect tab.texts(css(".likeness")) == ["Its finished section matches 100% of the wall."]
  expect contact_rows(tab) == [
    "Topsoil {lying} Ash 12.0 m Agrees",
    "Ash lies on Clay 12.0 m Agrees",
    "Clay lies on Bedrock 12.0 m Agrees",
  ]
}

test "that story fits in its tab, whether or not that's open" {
  set_time_limit(120s)
  (face, cut) = each(("worn", wear), ("dug", channel))
  tab = with_cut_ash(face, cut)
  use_story_menu(tab, "Make a copy")
  expect tab.texts(css(".score")) == ["fits", "fits"]
}

test "the picture of an earlier year has the worn ash all along the wall" {
  set_time_limit(120s)
  tab = with_cut_ash("worn", wear)
  tab.type("Year", "1200")

  // These are 1, 5 and 10 m along, and 1.01 m up.
  for x in [100.0, 500.0, 1000.0] {
    tab.point_at(css("#wall"), x, 369.2)
    expect tab.texts(css(".probe strong")) == ["Ash settles"]
  }
}

test "wear down to the top of the clay leaves no ash" {
  set_time_limit(120s)
  tab = with_cut_ash("worn", wear, floor: "1")
  expect headlines(tab) == ["Ash is missing", "Topsoil has a contact that nobody found"]
}

// A cut to generate. It crosses the wall at any slope, and leaves 2 cm of clay on the rock.
data Scrape { is_dug: Bool, left: Int where 100 <= it <= 4000, right: Int where 100 <= it <= 4000 }

fn Scrape.survey(self) -> Survey {
  face = if @is_dug { Face.dug } else { :worn }
  Survey {
    title: "Test pit",
    bedrock: [Row { x: 0, height: @left - 20 }, Row { x: 12_000, height: @right - 20 }],
    strata: [
      stratum(0, "Clay", [
        Row { x: 0, height: @left, face },
        Row { x: 12_000, height: @right, face },
      ]),
      stratum(2, "Topsoil", level(0, 12_000, 4500)),
    ],
    marks: [],
  }
}

fn Scrape.true_story(self) -> List<Clip> {
  cut = Clip {
    work: if @is_dug { :channel } else { :wear },
    span: Span { start: 900, end: 1000 },
    line: Line { left: Point { x: 0, height: @left }, right: Point { x: 12_000, height: @right } },
    name: "The cut",
  }

  [flat(:silt(clay), 700, 705, 4200), cut, flat(:silt(topsoil), 1300, 1400, 4500)]
}

// One copy of the story is open, and the other isn't. The page starts in this trench, since drawing
// an invented one first would take most of the test's time.
fn with_story_twice(survey: Survey, clips: List<Clip>) -> BrowserTab {
  stories = List.filled(2, Account { title: "True", argument: "", clips })
  var notebook = Notebook()
  id = notebook.add_trench(survey, [], stories)
  tab = open_blank_tab()
  tab.store(:local, "notebook", json.encode(notebook))
  tab.store(:tab, "bookmark", "\{\"trench\":\{\"own\":{id}}}")
  tab.visit("/")
  tab
}

test "any cut keeps to its line in the verdict, in each tab and in any year's picture" (
  scrape: Scrape,
  year: Year,
) {
  set_time_limit(120s)
  (survey, clips) = (scrape.survey(), scrape.true_story())
  tab = with_story_twice(survey, clips)
  expect fits(tab) and tab.texts(css(".score")) == ["fits", "fits"]
  expect tab.texts(css(".likeness")) == ["Its finished section matches 100% of the wall."]

  wall = survey.wall()
  tab.type("Year", "{nearest_step(year)}")
  exact = Section(walls.bedrock_of(wall), :exact, clips, nearest_step(year))
  for bed in strata_of(exact.columns).beds {
    expect tab.attribute(css("#wall .bed[data-layer={bed.layer.code()}]"), "d") == bed.area
  }

  // The line that's drawn for the selected cut is the measured one too.
  select(tab, "The cut")
  tops = wall.map(column => some(Int(column.patches[0].top)))
  expect tab.attribute(css(".reach"), "d") == skyline(tops, frame.scale_for(wall))
}
