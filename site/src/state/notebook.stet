// Everything that a visitor can change, as one plain value that's saved and undone as a whole.
import json { Json }
import ../rules/finds { Find }
import ../rules/lists { without_repeats }
import ../trenches/authoring { Account }
import ../trenches/invented { Invented }
import ../trenches/trenches { Trench, TrenchId }

pub data Story { key id: Int, trench: TrenchId, account: Account }

// A find that the visitor has added to a trench's record.
data OwnFind { trench: TrenchId, find: Find }

pub type Notebook { pub readonly stories: List<Story>, finds: List<OwnFind> = [], next_id: Int }
  // There's always a story to show, whichever trench is chosen.
  claim every trench in Invented.all { @stories.any(story => story.trench == trench.id) }

pub Notebook is Json

// No two stories share an id, so a change to one never reaches another. As a claim on the type,
// this would refuse a saved notebook that broke it, where `from_saved` mends it.
spec fn Notebook.has_distinct_ids(self) -> Bool {
  every j, story in @stories {
    story.id < @next_id and every i in 0..j { @stories[i].id != story.id }
  }
}

// A notebook with the accounts that come with each trench.
pub fn Notebook.new() -> Notebook {
  claim result.has_distinct_ids() and result.finds.is_empty()

  var stories = List<Story>()
  for trench in Invented.all {
    for account in trench.dossier().accounts {
      stories.push(Story { id: stories.size, trench: trench.id, account })
    }
  }

  Notebook { next_id: stories.size, stories }
}

// Returns none if the text isn't a notebook.
pub fn Notebook.from_saved(text: Str) -> Notebook? {
  claim if result is some(notebook) { notebook.has_distinct_ids() }

  var notebook = try json.try_decode<Notebook>(text)
  notebook.mend_ids()
  notebook
}

// If an id is used twice, or would be given out again, the stories are numbered afresh.
fn Notebook.mend_ids(edit self) {
  claim @has_distinct_ids() and @finds == old @finds and @stories.size == old @stories.size
  claim every i, story in @stories { story == Story { ..(old @stories)[i], id: story.id } }

  ids = @stories.map(story => story.id)
  if without_repeats(ids) == ids and ids.all(id => id < @next_id) { return }
  for index, edit story in @stories { story.id = index }
  @next_id = @stories.size
}

// Takes on the stories and finds of another version, for Undo or Redo.
pub fn Notebook.restore(edit self, version: Notebook) {
  claim @stories == version.stories and @finds == version.finds
  claim if version.has_distinct_ids() { @has_distinct_ids() }

  // An id that has been given out is never free again.
  claim @next_id >= old @next_id

  self = Notebook { ..version, next_id: max(@next_id, version.next_id) }
}

// Returns the trench's story that has this id, or else its first.
pub fn Notebook.story(self, trench: TrenchId, id: Int) -> Story {
  claim result.trench == trench and @stories.has(result)
  claim if @stories.any(story => story.trench == trench and story.id == id) { result.id == id }

  stories = @stories_of(trench)
  stories.first_where(story => story.id == id) else stories[0]
}

pub fn Notebook.stories_of(self, trench: TrenchId) -> List<Story> {
  @stories.filter(story => story.trench == trench)
}

// Does nothing if the story has gone, as it may have in another tab.
pub fn Notebook.rewrite(edit self, id: Int, account: Account) {
  claim @stories
    == (old @stories).map(story => if story.id == id { Story { ..story, account } } else { story })
  claim @finds == old @finds
  claim if (old self).has_distinct_ids() { @has_distinct_ids() }

  for edit story in @stories {
    if story.id == id { story.account = account }
  }
}

// If the trench already has a story with this title, the new one's gets a number.
pub fn Notebook.add(edit self, trench: TrenchId, account: Account) {
  claim @stories.size == old @stories.size + 1 and @stories[..old @stories.size] == old @stories
  claim @stories.last() is some(added)
    and added.trench == trench
    and added.account.clips == account.clips
  claim @finds == old @finds
  claim if (old self).has_distinct_ids() { @has_distinct_ids() }

  titles = @stories_of(trench).map(story => story.account.title)
  var title = account.title, number = 1
  while titles.has(title) {
    number += 1
    title = "{account.title} {number}"
  }

  @stories.push(Story { id: @next_id, trench, account: Account { ..account, title } })
  @next_id += 1
}

// A trench's last story can't be removed.
pub fn Notebook.remove(edit self, id: Int) {
  claim every story in old @stories { story.id == id or @stories.has(story) }
  claim @finds == old @finds
  claim if (old self).has_distinct_ids() { @has_distinct_ids() }

  // Otherwise the story goes.
  claim if every story in old @stories {
    story.id != id or any other in old @stories { other.trench == story.trench and other.id != id }
  } {
    @stories == (old @stories).filter(story => story.id != id)
  } else {
    @stories == old @stories
  }

  kept = @stories.filter(story => story.id != id)
  if Invented.all.all(trench => kept.any(story => story.trench == trench.id)) { @stories = kept }
}

pub fn Notebook.finds_of(self, trench: TrenchId) -> List<Find> {
  claim every find: Find { result.has(find) == @finds.has(OwnFind { trench, find }) }

  @finds.filter(own => own.trench == trench).map(own => own.find)
}

pub fn Notebook.add_find(edit self, trench: TrenchId, find: Find) {
  claim @finds == old @finds + [OwnFind { trench, find }]
  claim @stories == old @stories and @next_id == old @next_id

  @finds.push(OwnFind { trench, find })
}

pub fn Notebook.remove_find(edit self, trench: TrenchId, find: Find) {
  // That find goes. Another of the same name stays, and so does its twin in another trench.
  claim not @finds.has(OwnFind { trench, find })
  claim every own: OwnFind {
    (own.trench == trench and own.find == find) or @finds.has(own) == (old @finds).has(own)
  }

  claim @stories == old @stories and @next_id == old @next_id

  @finds.retain(own => own != OwnFind { trench, find })
}

pub fn Notebook.trench(self, id: TrenchId) -> Trench? {
  match id {
    :east_bank => :invented(:east_bank)
    :sluice => :invented(:sluice)
    :breach => :invented(:breach)
    :own(_) => none
  }
}
