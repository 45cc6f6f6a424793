// Reading and changing a notebook's stories.
part of notebook

// Returns the trench's story that has this id, or else its first.
pub fn Notebook.story(self, trench: TrenchId, id: Int) -> Story {
  require @has_trench(trench)
  claim result.trench == trench and @stories.has(result)
  claim if @stories.any(story => story.trench == trench and story.id == id) { result.id == id }

  stories = @stories_of(trench)
  stories.first_where(story => story.id == id) else stories[0]
}

pub fn Notebook.stories_of(self, trench: TrenchId) -> List<Story> {
  @stories.filter(story => story.trench == trench)
}

pub fn Notebook.accounts_of(self, trench: TrenchId) -> List<Account> {
  @stories_of(trench).map(story => story.account)
}

// Does nothing if the story or one of its layers has gone, as it may have in another tab.
pub fn Notebook.rewrite(edit self, id: Int, account: Account) {
  claim @stories == (old @stories).map(story => {
    is_rewritten = story.id == id and can_tell(account, story.trench, @trenches)
    if is_rewritten { Story { ..story, account } } else { story }
  })

  claim @finds == old @finds and @trenches == old @trenches
  claim if (old self).has_distinct_ids() { @has_distinct_ids() }

  for edit story in @stories {
    if story.id == id and can_tell(account, story.trench, @trenches) { story.account = account }
  }
}

// Gives a story another heading, if it still has the one that it had when the renaming began.
pub fn Notebook.rename(edit self, id: Int, before: Heading, after: Heading) {
  claim succeeds
    == every story in old @stories { story.id != id or story.account.heading() == before }
  claim if fails { identical(self, old self) }
  claim @finds == old @finds and @trenches == old @trenches and @next_id == old @next_id

  // No clips are lost, and no words but those that the visitor has seen.
  claim @stories.size == old @stories.size and every i, was in old @stories {
    @stories[i]
      == if succeeds and was.id == id {
        Story {
          ..was,
          account: Account { ..was.account, title: after.title, argument: after.argument },
        }
      } else {
        was
      }
  }

  if @stories.any(story => story.id == id and story.account.heading() != before) {
    fail Outdated.heading
  }

  for edit story in @stories {
    if story.id != id { continue }
    story.account = Account { ..story.account, title: after.title, argument: after.argument }
  }
}

// If the trench already has a story with this title, the new one's gets a number. Does nothing if
// the trench has gone, or lacks one of the story's layers.
pub fn Notebook.add(edit self, trench: TrenchId, account: Account) {
  claim if can_tell(account, trench, @trenches) {
    @stories.size == old @stories.size + 1
      and @stories[..old @stories.size] == old @stories
      and @stories.last() is some(added)
      and added.trench == trench
      and added.account.clips == account.clips
  } else {
    @stories == old @stories
  }

  claim @finds == old @finds and @trenches == old @trenches
  claim if (old self).has_distinct_ids() { @has_distinct_ids() }

  if not can_tell(account, trench, @trenches) { return }
  title = untaken(account.title, @stories_of(trench).map(story => story.account.title))
  @stories.push(Story { id: @next_id, trench, account: Account { ..account, title } })
  @next_id += 1
}

// A trench's last story can't be removed.
pub fn Notebook.remove(edit self, id: Int) {
  claim every story in old @stories { story.id == id or @stories.has(story) }
  claim @finds == old @finds and @trenches == old @trenches
  claim if (old self).has_distinct_ids() { @has_distinct_ids() }

  // Otherwise the story goes.
  claim if every story in old @stories {
    story.id != id or any other in old @stories { other.trench == story.trench and other.id != id }
  } {
    @stories == (old @stories).filter(story => story.id != id)
  } else {
    @stories == old @stories
  }

  kept = @stories.filter(story => story.id != id)
  if @stories.all(story => kept.any(other => other.trench == story.trench)) { @stories = kept }
}
