import json
import ../rules/measures { Point }
import ../rules/surveys { bell, level, north_cut, north_cut_story }

// With so few to choose from, steps often name the same find, or one that differs in a single way.
data Pick { trench: Invented, is_ring: Bool, is_late: Bool }

type Step = add_find(Pick) | remove_find(Pick) | add(Invented) | remove(u8) | rewrite(u8) | reload

fn Pick.find(self) -> Find {
  Find {
    name: if @is_ring { "Ring" } else { "Coin" },
    layer: :gray_silt,
    at: Point { x: 12_000, height: 2000 },
    made: if @is_late { 1500 } else { 900 },
  }
}

test "a notebook agrees with plain lists, and its titles stay apart" (steps: List<Step>) {
  var notebook = Notebook(), picks = List<Pick>()
  var stories = notebook.stories.map(story => (story.trench, copy story.account.argument))
  for turn, step in steps {
    match step {
      :add_find(pick) => {
        notebook.add_find(pick.trench.id, pick.find())
        picks.push(pick)
      }
      :remove_find(pick) => {
        notebook.remove_find(pick.trench.id, pick.find())
        picks.retain(other => other != pick)
      }
      :add(trench) => {
        notebook.add(trench.id, Account { title: "Mine", argument: "{turn}", clips: [] })
        stories.push((trench.id, "{turn}"))
      }
      :remove(place) => {
        at = place % stories.size
        notebook.remove(notebook.stories[at].id)
        if stories.count(story => story.0 == stories[at].0) > 1 { stories.remove(at) }
      }
      :rewrite(place) => {
        story = copy notebook.stories[place % stories.size]
        notebook.rewrite(story.id, Account { ..story.account, argument: "{turn}" })
        stories[place % stories.size].1 = "{turn}"
      }
      :reload => expect Notebook.from_saved(json.encode(notebook)) == notebook
    }

    expect notebook.stories.map(story => (story.trench, copy story.account.argument)) == stories
    for trench in Invented.all {
      expect notebook.finds_of(trench.id)
        == picks.filter(pick => pick.trench == trench).map(pick => pick.find())
      titles = notebook.stories_of(trench.id).map(story => story.account.title)
      expect Set.of(titles).size == titles.size
    }
  }
}

fn told() -> Account {
  Account { title: "Mine", argument: "", clips: north_cut_story() }
}

fn with_north_cut() -> Notebook {
  var notebook = Notebook()
  _ = notebook.add_trench(north_cut(), [bell()], [told()])
  notebook
}

// The trenches are few and alike, so that a step often names one that has changed or gone.
type Few = Int where 0 <= it < 3
type End = Int where 2 <= it <= 12
type Meters = Int where 0 <= it <= 12

type Change =
  | enter
  | reshape(Few, end: End, layers: Few)
  | delete(Few)
  | record(Few, meters: Meters, layer: Few)
  | tell(Few, clips: Few)
  | retell(Few)
  | go_back(u8)

test "whatever is done or undone, each find is in its layer, and each clip lays one of its trench's" (
  changes: List<Change>,
) {
  var notebook = with_north_cut(), versions = List<Notebook>()
  for change in changes {
    versions.push(notebook)
    match change {
      :enter => _ = notebook.add_trench(north_cut(), [], [Account { ..told(), clips: [] }])
      :reshape(id, end, layers) => {
        strata = copy north_cut().strata[..=layers]
        reshaped = Survey { ..north_cut(), bedrock: level(0, end * 1000, 500), strata }
        before = copy notebook.trenches.first_where(own => own.id == id) else continue
        notebook.revise(before, reshaped) catch _ { expect notebook == versions.last() }
      }
      :delete(id) => notebook.remove_trench(id)
      :record(id, meters, layer) => notebook.add_find(:own(id), Find {
        ..bell(),
        layer: :own(layer),
        at: Point { x: meters * 1000, height: 1200 },
      })
      :tell(id, clips) =>
        notebook.add(:own(id), Account { ..told(), clips: told().clips[..=clips] })
      :retell(id) => for story in notebook.stories_of(:own(id)) {
        notebook.rewrite(story.id, told())
      }
      :go_back(place) => notebook.restore(versions[place % versions.size])
    }

    for own in notebook.finds {
      wall = notebook.trench(own.trench)?.record().wall else panic("the find has no trench")
      expect walls.soil_at(own.find.at, wall)?.layer == own.find.layer
    }

    for story in notebook.stories[9..] {
      layers = notebook.trench(story.trench)?.layers() else panic("the story has no trench")
      expect story.account.clips.filter_map(clip => clip.work.layer()).all(it => layers.has(it))
    }
  }

  expect notebook.stories[..9] == Notebook().stories
  expect Notebook.from_saved(json.encode(notebook)) == notebook
}
