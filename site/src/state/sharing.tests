import test_tabs { css, open_tab }
import ../acting { downloaded, open_file, use_story_menu }
import ../entering { edit_field, mark, with_story_and_bell }
import ../reading { headlines, open_trench_title, rows, story_titles, trench_titles }
import ../rules/accounts { empty_account }
import ../rules/profiles { Row }
import ../rules/surveys { bell, north_cut, north_cut_story, stratum }
import ../rules/column

with test_tabs

fn north_cut_file() -> TrenchFile {
  account = Account { title: "Mine", argument: "", clips: north_cut_story() }
  TrenchFile { survey: north_cut(), finds: [bell()], stories: [account] }
}

test "a downloaded trench opens whole in a friend's browser, as a new trench each time" {
  set_time_limit(120s)
  mine = with_story_and_bell()
  use_story_menu(mine, "Make a copy")
  mark(mine, ["Topsoil lies on Blue clay"], "doubtful")
  text = downloaded(mine)
  expect mine.downloads()[0].name == "North cut.json"

  theirs = open_tab("/", browser: "friend")
  open_file(theirs, "cut.json", text)
  expect open_trench_title(theirs) == "North cut" and downloaded(theirs) == text
  expect story_titles(theirs) == ["My story", "My story 2"] and rows(theirs) == rows(mine)
  expect theirs.texts(css(".record tbody tr")) == mine.texts(css(".record tbody tr"))
  expect theirs.has_text(css(".agreement"), "all 3 recorded contacts")

  open_file(theirs, "cut.json", text)
  expect open_trench_title(theirs) == "North cut 2"
  edit_field(theirs, "Name of layer 2", "Context 104")
  expect rows(theirs)[2] == "Context 104 settles 1000–1100"
  theirs.click("North cut")
  expect downloaded(theirs) == text

  open_file(theirs, "moved.json", text.replace(`"x":6000,"height":1200`, `"x":6000,"height":2000`))
  expect theirs.is_visible(
    "moved.json wasn’t opened. The find “Bronze bell”, 6.0 m along and 2.0 m up, would be outside its layer."
  )
  expect trench_titles(theirs).size == 5

  // Each opening was one step, and the refusal was none.
  for _ in 0..3 { theirs.click("Undo") }
  expect trench_titles(theirs).size == 3 and theirs.is_disabled("Undo")
}

fn spoiled(change: fn(edit TrenchFile)) -> Text {
  var file = north_cut_file()
  change(edit file)
  json.encode(file)
}

test "a trench file that breaks any rule is refused whole" {
  set_time_limit(120s)
  good = json.encode(north_cut_file())
  rock = `"bedrock":[{"x":0,"height":500},{"x":12000,"height":500}]`
  many_rows = json.encode(List.filled_by(251, x => Row { x: x * 50, height: 500 }))
  one_more = `,{"id":20,"name":"Turf","color":"#806040","texture":"peat","top":[{"x":0,"height":5000},{"x":900,"height":5000}]}],"marks"`
  stray_mark = `"marks":[{"contact":{"upper":{"own":2},"face":"intact"},"is_doubtful":true}]`
  tab = open_tab("/")
  for index, text in [
    good.replace(`"x":0,"height":500`, `"x":100,"height":500`),
    good.replace(`"x":0,"height":500`, `"x":0,"height":500,"face":"dug"`),
    good.replace(`"x":12000,"height":500`, `"x":1900,"height":500`),
    good.replace(`"x":12000,"height":500`, `"x":5000,"height":500`),
    good.replace(rock, `"bedrock":[{"x":0,"height":500}]`),
    good.replace(rock, `"bedrock":` + many_rows),
    good.replace(`"x":5000,"height":900,"face"`, `"x":4000,"height":900,"face"`),
    good.replace(`"x":12000,"height":2500}]`, `"x":12000,"height":5001}]`),
    good.replace(`"dug"`, `"burnt"`),
    good.replace(`"texture":"silt"`, `"texture":"plaid"`),
    largest_trench("Tell").replace(`],"marks"`, one_more),
    good.replace(`"marks":[]`, stray_mark),
    good.replace("North cut", " "),
    good.replace("Topsoil", "bedrock"),
    spoiled(file => file.survey.strata.push(stratum(3, "Ash", surveys.level(0, 900, 2510)))),
    spoiled(file => _ = file.survey.strata.pop()),
    spoiled(file => file.stories[0].clips[0].work = :silt(:marsh_clay)),
    spoiled(file => file.stories[0].title = ""),
    spoiled(file => file.stories.clear()),
    spoiled(file => file.finds[0].name = ""),
    spoiled(file => file.finds.push(bell())),
  ] {
    expect text != good
    open_file(tab, "{index}.json", text)
    expect tab.texts(css(".toast")).any(toast => toast.starts_with("{index}.json "))
    expect (index, tab.stored(:local, "notebook")) == (index, none)
    tab.reload()
  }

  open_file(tab, "good.json", good.replace(`],"marks"`, one_more))
  expect open_trench_title(tab) == "North cut" and headlines(tab) == ["Turf is missing"]
}

test "a story file can't bring a measured trench's layers into an invented one" {
  tab = open_tab("/")
  open_file(tab, "mixed.json", downloaded(tab).replace(`"marsh_clay"`, `{"own":0}`))
  expect tab.is_visible("mixed.json isn’t a story that this page can read.")
}

test "a story file that the last version saved opens in its own trench, whichever is open" {
  tab = open_tab("/")
  open_file(tab, "cut.json", json.encode(north_cut_file()))
  open_file(
    tab,
    "old.json",
    [
      `{"trench":"sluice","account":{"title":"Old","argument":"","clips":[`,
      `{"work":{"bank":"repair_clay"},"span":{"start":720,"end":820},`,
      `"line":{"left":{"x":0,"height":1200},"right":{"x":24000,"height":1350}},"name":""}]}}`,
    ].join(""),
  )
  expect open_trench_title(tab) == "The sluice" and rows(tab) == ["Repair clay is raised 720–820"]
}

// It has 20 layers, and each of its lines has 250 rows.
pub fn largest_trench(title: Str) -> Text {
  lines = List.filled_by(21, layer => List.filled_by(250, row => Row {
    x: row * 24_000 / 249,
    height: 200 + layer * 220 + (row * (layer + 3)) % 41 * 7,
    face: if layer == 0 { :intact } else { column.Face.all[row / 9 % 3] },
  }))

  survey = Survey {
    title,
    bedrock: lines[0],
    strata: List.filled_by(20, id => stratum(id, "Context {id + 100}", lines[id + 1])),
    marks: [],
  }

  json.encode(TrenchFile { survey, finds: [], stories: [empty_account()] })
}

test "the largest trench opens, though it's larger than any story file" {
  set_time_limit(120s)
  text = largest_trench("Tell")
  tab = open_tab("/")
  open_file(tab, "tell.json", text)
  expect text.size > max_story_bytes and headlines(tab).size == 20 and downloaded(tab) == text
}

test "the chooser stays usable with ten trenches of long titles" {
  set_time_limit(120s)
  tab = open_tab("/")
  text = spoiled(file => file.survey.title = "The north face of the old spillway, 2026")
  for _ in 0..10 { open_file(tab, "cut.json", text) }
  titles = trench_titles(tab)
  expect titles.size == 13 and titles[12] == "The north face of the old spillway, … 10"
  for width in [1280, 360] {
    tab.resize(width, 800)
    expect not tab.overflows_horizontally(css("html"))
    for title in titles {
      tab.click(title)
      expect open_trench_title(tab) == title
    }
  }
}
