import json
import ../rules/measures { Point }

// With so few to choose from, steps often name the same find, or one that differs in a single way.
data Pick { trench: Invented, is_ring: Bool, is_late: Bool }

type Step = add_find(Pick) | remove_find(Pick) | add(Invented) | remove(u8) | rewrite(u8) | reload

fn Pick.find(self) -> Find {
  Find {
    name: if @is_ring { "Ring" } else { "Coin" },
    layer: :gray_silt,
    at: Point { x: 12_000, height: 2000 },
    made: if @is_late { 1500 } else { 900 },
  }
}

test "the same find can be in two trenches, and is removed from just one" {
  ring = Pick { trench: :sluice, is_ring: true, is_late: false }.find()
  var notebook = Notebook()
  notebook.add_find(:sluice, ring)
  notebook.add_find(:breach, ring)
  notebook.remove_find(:sluice, ring)
  expect (notebook.finds_of(:sluice), notebook.finds_of(:breach)) == ([], [ring])
}

test "a notebook agrees with plain lists, and its titles stay apart" (steps: List<Step>) {
  var notebook = Notebook(), picks = List<Pick>()
  var stories = notebook.stories.map(story => (story.trench, copy story.account.argument))
  for turn, step in steps {
    match step {
      :add_find(pick) => {
        notebook.add_find(pick.trench.id, pick.find())
        picks.push(pick)
      }
      :remove_find(pick) => {
        notebook.remove_find(pick.trench.id, pick.find())
        picks.retain(other => other != pick)
      }
      :add(trench) => {
        notebook.add(trench.id, Account { title: "Mine", argument: "{turn}", clips: [] })
        stories.push((trench.id, "{turn}"))
      }
      :remove(place) => {
        at = place % stories.size
        notebook.remove(notebook.stories[at].id)
        if stories.count(story => story.0 == stories[at].0) > 1 { stories.remove(at) }
      }
      :rewrite(place) => {
        story = copy notebook.stories[place % stories.size]
        notebook.rewrite(story.id, Account { ..story.account, argument: "{turn}" })
        stories[place % stories.size].1 = "{turn}"
      }
      :reload => expect Notebook.from_saved(json.encode(notebook)) == notebook
    }

    expect notebook.stories.map(story => (story.trench, copy story.account.argument)) == stories
    for trench in Invented.all {
      expect notebook.finds_of(trench.id)
        == picks.filter(pick => pick.trench == trench).map(pick => pick.find())
      titles = notebook.stories_of(trench.id).map(story => story.account.title)
      expect Set.of(titles).size == titles.size
    }
  }
}

test "a notebook that was saved before finds could be older than the timeline loses nothing" {
  saved = [
    `{"stories":[{"id":0,"trench":"east_bank","account":{"title":"Mine","argument":"","clips":[`,
    `{"work":{"silt":"marsh_clay"},"span":{"start":720,"end":820},`,
    `"line":{"left":{"x":0,"height":1200},"right":{"x":24000,"height":1350}},"name":""}]}},`,
    `{"id":3,"trench":"sluice","account":{"title":"Mine","argument":"","clips":[]}},`,
    `{"id":6,"trench":"breach","account":{"title":"Mine","argument":"","clips":[]}}],`,
    `"finds":[{"trench":"east_bank","find":{"name":"Ring","layer":"gray_silt",`,
    `"at":{"x":12000,"height":2000},"made":700}}],"next_id":9}`,
  ].join("")
  expect Notebook.from_saved(saved).map(notebook => json.encode(notebook)) == saved
}
