import json
import ../rules/measures { Point }
import ../rules/register { RegisterFault }
import ../rules/surveys { bell, bell_row, level, north_cut, north_cut_story }
import ../rules/legends

// With so few to choose from, steps often name the same find, or one that differs in a single way.
data Pick { trench: Invented, is_ring: Bool, is_late: Bool }

type Step = add_find(Pick) | remove_find(Pick) | add(Invented) | remove(u8) | rewrite(u8) | reload

fn Pick.find(self) -> Find {
  Find {
    name: if @is_ring { "Ring" } else { "Coin" },
    layer: :gray_silt,
    at: Point { x: 12_000, height: 2000 },
    made: if @is_late { 1500 } else { 900 },
  }
}

test "the same find can be in two trenches, and is removed from just one" {
  ring = Pick { trench: :sluice, is_ring: true, is_late: false }.find()
  var notebook = Notebook()
  notebook.add_find(:sluice, ring)
  notebook.add_find(:breach, ring)
  notebook.remove_find(:sluice, ring)
  expect (notebook.finds_of(:sluice), notebook.finds_of(:breach)) == ([], [ring])
}

test "a notebook agrees with plain lists, and its titles stay apart" (steps: List<Step>) {
  var notebook = Notebook(), picks = List<Pick>()
  var stories = notebook.stories.map(story => (story.trench, copy story.account.argument))
  for turn, step in steps {
    match step {
      :add_find(pick) => {
        notebook.add_find(pick.trench.id, pick.find())
        picks.push(pick)
      }
      :remove_find(pick) => {
        notebook.remove_find(pick.trench.id, pick.find())
        picks.retain(other => other != pick)
      }
      :add(trench) => {
        notebook.add(trench.id, Account { title: "Mine", argument: "{turn}", clips: [] })
        stories.push((trench.id, "{turn}"))
      }
      :remove(place) => {
        at = place % stories.size
        notebook.remove(notebook.stories[at].id)
        if stories.count(story => story.0 == stories[at].0) > 1 { stories.remove(at) }
      }
      :rewrite(place) => {
        story = copy notebook.stories[place % stories.size]
        notebook.rewrite(story.id, Account { ..story.account, argument: "{turn}" })
        stories[place % stories.size].1 = "{turn}"
      }
      :reload => expect Notebook.from_saved(json.encode(notebook)) == notebook
    }

    expect notebook.stories.map(story => (story.trench, copy story.account.argument)) == stories
    for trench in Invented.all {
      expect notebook.finds_of(trench.id)
        == picks.filter(pick => pick.trench == trench).map(pick => pick.find())
      titles = notebook.stories_of(trench.id).map(story => story.account.title)
      expect Set.of(titles).size == titles.size
    }
  }
}

test "a notebook that was saved before finds could be older than the timeline loses nothing" {
  saved = [
    `{"stories":[{"id":0,"trench":"east_bank","account":{"title":"Mine","argument":"","clips":[`,
    `{"work":{"silt":"marsh_clay"},"span":{"start":720,"end":820},`,
    `"line":{"left":{"x":0,"height":1200},"right":{"x":24000,"height":1350}},"name":""}]}},`,
    `{"id":3,"trench":"sluice","account":{"title":"Mine","argument":"","clips":[]}},`,
    `{"id":6,"trench":"breach","account":{"title":"Mine","argument":"","clips":[]}}],`,
    `"finds":[{"trench":"east_bank","find":{"name":"Ring","layer":"gray_silt",`,
    `"at":{"x":12000,"height":2000},"made":700}}],"next_id":9}`,
  ].join("")
  expect Notebook.from_saved(saved).map(notebook => json.encode(notebook)) == saved
}

fn told() -> Account {
  Account { title: "Mine", argument: "", clips: north_cut_story() }
}

fn with_north_cut() -> Notebook {
  var notebook = Notebook()
  _ = notebook.add_trench(north_cut(), [bell()], [told()])
  notebook
}

test "a trench's title gets a number if another has it, and still fits the sheet" {
  var notebook = Notebook()
  long = "x".repeat(40)
  for title in ["North cut", "North cut", "The sluice", long, long] {
    _ = notebook.add_trench(Survey { ..north_cut(), title }, [], [told()])
  }

  // A trench doesn't take its own title from itself.
  notebook.revise(copy notebook.trenches[0], north_cut())
  notebook.revise(copy notebook.trenches[3], north_cut())
  expect notebook.trenches.map(own => own.survey.title)
    == ["North cut", "North cut 2", "The sluice 2", "North cut 3", "{"x".repeat(37)}… 2"]
}

test "an edit that strands a find, or takes a layer from a story, changes nothing" {
  saved = with_north_cut()
  before = saved.trenches[0]
  var notebook = copy saved
  short = Survey { ..north_cut(), bedrock: level(0, 5000, 500) }
  expect notebook.revise(before, short) fails Refusal.strands(
    Find { made: 1150, .. },
    :outside(none),
  )
  bare = Survey { ..north_cut(), strata: north_cut().strata[..2] }
  expect notebook.revise(before, bare) fails Refusal.lacks_layer_of(Account { title: "Mine", .. })
  expect notebook.revise(OwnTrench { ..before, survey: short }, north_cut()) fails Refusal.outdated
  expect notebook == saved
}

test "a saved notebook can't be read if one of its trenches breaks a rule" {
  notebook = with_north_cut()
  text = json.encode(notebook)
  expect Notebook.from_saved(text) == notebook
  for (before, after) in [
    (`"x":6000,"height":1200`, `"x":6000,"height":2000`),
    (`"silt":{"own":2}`, `"silt":{"own":3}`),
    (`"silt":{"own":2}`, `"silt":"marsh_clay"`),
    (`"silt":"lotus_peat"`, `"silt":{"own":2}`),
    (`"trench":{"own":0},"find"`, `"trench":"sluice","find"`),
    (`"trench":{"own":0},"account"`, `"trench":{"own":1},"account"`),
    ("Topsoil", "Blue clay"),
    (`"next_trench":1`, `"next_trench":0`),
  ] {
    expect (before, text.contains(before), Notebook.from_saved(text.replace(before, after)) is none)
      == (before, true, true)
  }
}

test "a row that differs from a find in any one way is a new find" {
  var notebook = with_north_cut()
  rows = [
    ("bell", "Bell"), ("1150", "1151"), (" 6,", " 6.001,"), ("1.2", "1.201"), ("Ditch", "DITCH"),
  ]
  register = rows.map(((before, after)) => bell_row.replace(before, after)).join("\n")
  expect notebook.paste(:own(0), register) == Tally { added: 4, skipped: 1 }
  expect notebook.paste(:own(0), register) == Tally { added: 0, skipped: 5 }
}

test "a find in one trench doesn't keep its twin out of another" {
  var notebook = with_north_cut()
  twin = notebook.add_trench(north_cut(), [], [told()])
  expect notebook.paste(:own(twin), bell_row) == Tally { added: 1, skipped: 0 }
  expect notebook.finds_of(:own(0)) == [bell()] and notebook.finds_of(:own(twin)) == [bell()]
}

test "the finds that come with a trench are already recorded" {
  trench = each(Invented.all)
  var notebook = Notebook()
  rows = trench.dossier().finds.map(find => {
    layer = legends.invented.entry(find.layer).name
    "{find.name}\t{find.made}\t{layer}\t{find.at.x}e-3\t{find.at.height}e-3"
  })

  expect notebook.paste(trench.id, rows.join("\n")) == Tally { added: 0, skipped: rows.size }
  expect notebook == Notebook()
}

test "an invented trench takes only its own layers, and only where its wall has them" {
  var notebook = Notebook()
  expect notebook.paste(:east_bank, "Seed, 900, Lotus peat, 2, 1.8") fails RegisterFault.in_row(
    1,
    :unknown_layer,
  )
  expect notebook.paste(:east_bank, "Seed, 900, Marsh clay, 2, 1.8") fails RegisterFault.in_row(
    1,
    :misplaced(:marsh_clay, :outside(some(:gray_silt))),
  )
}

// A row to paste. The lowest of its three places is in the ditch fill, and the others are in the
// topsoil. Now and then it slips, and names the blue clay.
data Listed { is_late: Bool, place: Few, slip: Int where 0 <= it < 8 }

test "pasting agrees with adding the rows one at a time, or else changes nothing" (
  pastes: List<List<Listed>>,
) {
  var notebook = with_north_cut(), model = with_north_cut()
  for listed in pastes {
    var rows = List<Text>(), wanted = copy model, is_good = 1 <= listed.size <= 250
    for row in listed {
      (made, height) = (if row.is_late { 1150 } else { 900 }, 1200 + row.place * 500)
      layer = if row.slip == 7 { 0 } else if row.place == 0 { 1 } else { 2 }
      rows.push("Bronze bell, {made}, {north_cut().strata[layer].name}, 6, {height}e-3")
      find = Find { ..bell(), layer: :own(layer), at: Point { x: 6000, height }, made }
      if not wanted.finds_of(:own(0)).has(find) { wanted.add_find(:own(0), find) }
      if layer == 0 { is_good = false }
    }

    tally = some(notebook.paste(:own(0), rows.join("\n"))) catch _ { none }
    added = wanted.finds.size - model.finds.size
    expect tally == if is_good { some(Tally { added, skipped: rows.size - added }) } else { none }
    if is_good { model = wanted }
    expect notebook == model
  }

  expect Notebook.from_saved(json.encode(notebook)) == notebook
}

// The trenches are few and alike, so that a step often names one that has changed or gone.
type Few = Int where 0 <= it < 3
type End = Int where 2 <= it <= 12
type Meters = Int where 0 <= it <= 12

type Change =
  | enter
  | reshape(Few, end: End, layers: Few)
  | delete(Few)
  | record(Few, meters: Meters, layer: Few)
  | tell(Few, clips: Few)
  | retell(Few)
  | go_back(u8)

test "whatever is done or undone, each find is in its layer, and each clip lays one of its trench's" (
  changes: List<Change>,
) {
  var notebook = with_north_cut(), versions = List<Notebook>()
  for change in changes {
    versions.push(notebook)
    match change {
      :enter => _ = notebook.add_trench(north_cut(), [], [Account { ..told(), clips: [] }])
      :reshape(id, end, layers) => {
        strata = copy north_cut().strata[..=layers]
        reshaped = Survey { ..north_cut(), bedrock: level(0, end * 1000, 500), strata }
        before = copy notebook.trenches.first_where(own => own.id == id) else continue
        notebook.revise(before, reshaped) catch _ { expect notebook == versions.last() }
      }
      :delete(id) => notebook.remove_trench(id)
      :record(id, meters, layer) => notebook.add_find(:own(id), Find {
        ..bell(),
        layer: :own(layer),
        at: Point { x: meters * 1000, height: 1200 },
      })
      :tell(id, clips) =>
        notebook.add(:own(id), Account { ..told(), clips: told().clips[..=clips] })
      :retell(id) => for story in notebook.stories_of(:own(id)) {
        notebook.rewrite(story.id, told())
      }
      :go_back(place) => notebook.restore(versions[place % versions.size])
    }

    for own in notebook.finds {
      wall = notebook.trench(own.trench)?.record().wall else panic("the find has no trench")
      expect walls.soil_at(own.find.at, wall)?.layer == own.find.layer
    }

    for story in notebook.stories[9..] {
      layers = notebook.trench(story.trench)?.layers() else panic("the story has no trench")
      expect story.account.clips.filter_map(clip => clip.work.layer()).all(it => layers.has(it))
    }
  }

  expect notebook.stories[..9] == Notebook().stories
  expect Notebook.from_saved(json.encode(notebook)) == notebook
}
