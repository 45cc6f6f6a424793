// Taking up a notebook that was saved, or a version that's undone, with its stories' ids apart.
part of notebook

// No two stories share an id, so a change to one never reaches another. As a claim on the type,
// this would refuse a saved notebook that broke it, where `from_saved` mends it.
spec fn Notebook.has_distinct_ids(self) -> Bool {
  every j, story in @stories {
    story.id < @next_id and every i in 0..j { @stories[i].id != story.id }
  }
}

// Returns none if the text isn't a notebook.
pub fn Notebook.from_saved(text: Str) -> Notebook? {
  claim if result is some(notebook) { notebook.has_distinct_ids() }

  var notebook = try json.try_decode<Notebook>(text)
  if notebook.trenches.any(own => flaw_in(own.survey) is not none) { return none }
  notebook.mend_ids()
  notebook
}

// If an id is used twice, or would be given out again, the stories are numbered afresh.
fn Notebook.mend_ids(edit self) {
  claim @has_distinct_ids() and @finds == old @finds and @stories.size == old @stories.size
  claim every i, story in @stories { story == Story { ..(old @stories)[i], id: story.id } }

  ids = @stories.map(story => story.id)
  if without_repeats(ids) == ids and ids.all(id => id < @next_id) { return }
  for index, edit story in @stories { story.id = index }
  @next_id = @stories.size
}

// Takes on the stories, finds and trenches of another version, for Undo or Redo.
pub fn Notebook.restore(edit self, version: Notebook) {
  claim @stories == version.stories and @finds == version.finds and @trenches == version.trenches
  claim if version.has_distinct_ids() { @has_distinct_ids() }

  // An id that has been given out is never free again.
  claim @next_id >= old @next_id and @next_trench >= old @next_trench

  self = Notebook {
    ..version,
    next_id: max(@next_id, version.next_id),
    next_trench: max(@next_trench, version.next_trench),
  }
}
