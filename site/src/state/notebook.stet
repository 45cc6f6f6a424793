// Everything that a visitor can change, as one plain value that's saved and undone as a whole.
import json { Json }
import ./titles { untaken }
import ../rules/accounts { Account, Heading }
import ../rules/clips { Clip }
import ../rules/finds { Find }
import ../rules/flaws { Flaw, flaw_in, longest_name }
import ../rules/layers { Layer }
import ../rules/lists { without_repeats }
import ../rules/placing { Misplacement, Site }
import ../rules/register { read_register }
import ../rules/survey { Survey }
import ../rules/walls
import ../trenches/invented { Invented }
import ../trenches/trenches { Trench, TrenchId }

pub data Story { key id: Int, trench: TrenchId, account: Account }

// A find that the visitor has added to a trench's record.
data OwnFind { trench: TrenchId, find: Find }

pub data OwnTrench { key id: Int, survey: Survey }

// Why a trench can't be added, or an edit of it can't be saved.
pub type Refusal = flawed(Flaw) | strands(Find, Misplacement) | lacks_layer_of(Account) | outdated

// A story's title or argument has changed since its renaming began.
pub data Reworded {}

// How many rows of a paste gave a new find, and how many gave one that was already recorded.
pub data Tally { added: Int, skipped: Int }

pub type Notebook {
  pub readonly stories: List<Story>,
  finds: List<OwnFind> = [],
  pub readonly trenches: List<OwnTrench> = [],
  next_trench: Int = 0,
  next_id: Int,
}
  // There's always a story to show, whichever trench is chosen.
  claim every trench in Invented.all { @stories.any(story => story.trench == trench.id) }
  // allow(slow-guard): a notebook has few trenches.
  claim every own in @trenches { @stories.any(story => story.trench == :own(own.id)) }
  // No two trenches share an id.
  // allow(slow-guard): a notebook has few trenches.
  claim every j, own in @trenches {
    own.id < @next_trench and every i in 0..j { @trenches[i].id != own.id }
  }
  // Every story is in a trench, and lays only that trench's layers.
  // allow(slow-guard): a notebook has few trenches.
  claim every story in @stories { can_tell(story.account, story.trench, @trenches) }
  // Every find in a measured trench lies in its own layer on that wall.
  // allow(slow-guard): a notebook has few trenches.
  claim every own in @finds { can_hold(own.find, own.trench, @trenches) }

pub Notebook is Json { omits_defaults = true }

fn can_tell(account: Account, trench: TrenchId, trenches: [OwnTrench]) -> Bool {
  :own(id) = trench else return not account.lays_own_layers()
  trenches.any(own => own.id == id and has_layers_of(account, own.survey))
}

fn has_layers_of(account: Account, survey: Survey) -> Bool {
  account.clips.all(clip => clip.work.layer() is not some(layer) or survey.has_layer(layer))
}

// An invented wall never changes, so a find stays in the layer that it was picked from.
fn can_hold(find: Find, trench: TrenchId, trenches: [OwnTrench]) -> Bool {
  :own(id) = trench else return find.layer is not :own(_)
  trenches.any(own => own.id == id and own.survey.holds(find))
}

// Whatever made this notebook, each find that it gives a measured trench is in its own layer, on
// the wall that it gives that trench or on its lines. Either way, its column has soil to judge it
// by.
pub proof fn finds_are_in_place(notebook: Notebook, id: Int, find: Find) {
  require notebook.finds_of(:own(id)).has(find)
  claim notebook.trench(:own(id)) is some(:own(survey))
    and (walls.soil_at(find.at, survey.wall())?.layer == find.layer or survey.lines_hold(find))
    and find.has_soil_on(survey.wall())
}

// And each layer that one of its stories lays is on that trench's sheet.
pub proof fn layers_are_known(notebook: Notebook, id: Int, story: Story, clip: Clip, layer: Layer) {
  require notebook.stories_of(:own(id)).has(story) and story.account.clips.has(clip)
  require clip.work == :silt(layer) or clip.work == :bank(layer)
  claim notebook.trench(:own(id)) is some(:own(survey))
    and any stratum in survey.strata { layer == :own(stratum.id) }
}

// No two stories share an id, so a change to one never reaches another. As a claim on the type,
// this would refuse a saved notebook that broke it, where `from_saved` mends it.
spec fn Notebook.has_distinct_ids(self) -> Bool {
  every j, story in @stories {
    story.id < @next_id and every i in 0..j { @stories[i].id != story.id }
  }
}

// A notebook with the accounts that come with each trench.
pub fn Notebook.new() -> Notebook {
  claim result.has_distinct_ids() and result.finds.is_empty() and result.trenches.is_empty()

  var stories = List<Story>()
  for trench in Invented.all {
    for account in trench.dossier().accounts {
      stories.push(Story { id: stories.size, trench: trench.id, account })
    }
  }

  Notebook { next_id: stories.size, stories }
}

// Returns none if the text isn't a notebook.
pub fn Notebook.from_saved(text: Str) -> Notebook? {
  claim if result is some(notebook) { notebook.has_distinct_ids() }

  var notebook = try json.try_decode<Notebook>(text)
  if notebook.trenches.any(own => flaw_in(own.survey) is not none) { return none }
  notebook.mend_ids()
  notebook
}

// If an id is used twice, or would be given out again, the stories are numbered afresh.
fn Notebook.mend_ids(edit self) {
  claim @has_distinct_ids() and @finds == old @finds and @stories.size == old @stories.size
  claim every i, story in @stories { story == Story { ..(old @stories)[i], id: story.id } }

  ids = @stories.map(story => story.id)
  if without_repeats(ids) == ids and ids.all(id => id < @next_id) { return }
  for index, edit story in @stories { story.id = index }
  @next_id = @stories.size
}

// Takes on the stories, finds and trenches of another version, for Undo or Redo.
pub fn Notebook.restore(edit self, version: Notebook) {
  claim @stories == version.stories and @finds == version.finds and @trenches == version.trenches
  claim if version.has_distinct_ids() { @has_distinct_ids() }

  // An id that has been given out is never free again.
  claim @next_id >= old @next_id and @next_trench >= old @next_trench

  self = Notebook {
    ..version,
    next_id: max(@next_id, version.next_id),
    next_trench: max(@next_trench, version.next_trench),
  }
}

// Returns the trench's story that has this id, or else its first.
pub fn Notebook.story(self, trench: TrenchId, id: Int) -> Story {
  require @has_trench(trench)
  claim result.trench == trench and @stories.has(result)
  claim if @stories.any(story => story.trench == trench and story.id == id) { result.id == id }

  stories = @stories_of(trench)
  stories.first_where(story => story.id == id) else stories[0]
}

pub fn Notebook.stories_of(self, trench: TrenchId) -> List<Story> {
  @stories.filter(story => story.trench == trench)
}

// Does nothing if the story or one of its layers has gone, as it may have in another tab.
pub fn Notebook.rewrite(edit self, id: Int, account: Account) {
  claim @stories == (old @stories).map(story => {
    is_rewritten = story.id == id and can_tell(account, story.trench, @trenches)
    if is_rewritten { Story { ..story, account } } else { story }
  })

  claim @finds == old @finds and @trenches == old @trenches
  claim if (old self).has_distinct_ids() { @has_distinct_ids() }

  for edit story in @stories {
    if story.id == id and can_tell(account, story.trench, @trenches) { story.account = account }
  }
}

// Gives a story another heading, if it still has the one that it had when the renaming began.
pub fn Notebook.rename(edit self, id: Int, before: Heading, after: Heading) {
  claim succeeds
    == every story in old @stories { story.id != id or story.account.heading() == before }
  claim if fails { identical(self, old self) }
  claim @finds == old @finds and @trenches == old @trenches and @next_id == old @next_id

  // No clips are lost, and no words but those that the visitor has seen.
  claim @stories.size == old @stories.size and every i, was in old @stories {
    @stories[i]
      == if succeeds and was.id == id {
        Story {
          ..was,
          account: Account { ..was.account, title: after.title, argument: after.argument },
        }
      } else {
        was
      }
  }

  if @stories.any(story => story.id == id and story.account.heading() != before) {
    fail Reworded {}
  }

  for edit story in @stories {
    if story.id != id { continue }
    story.account = Account { ..story.account, title: after.title, argument: after.argument }
  }
}

// If the trench already has a story with this title, the new one's gets a number. Does nothing if
// the trench has gone, or lacks one of the story's layers.
pub fn Notebook.add(edit self, trench: TrenchId, account: Account) {
  claim if can_tell(account, trench, @trenches) {
    @stories.size == old @stories.size + 1
      and @stories[..old @stories.size] == old @stories
      and @stories.last() is some(added)
      and added.trench == trench
      and added.account.clips == account.clips
  } else {
    @stories == old @stories
  }

  claim @finds == old @finds and @trenches == old @trenches
  claim if (old self).has_distinct_ids() { @has_distinct_ids() }

  if not can_tell(account, trench, @trenches) { return }
  title = untaken(account.title, @stories_of(trench).map(story => story.account.title))
  @stories.push(Story { id: @next_id, trench, account: Account { ..account, title } })
  @next_id += 1
}

// A trench's last story can't be removed.
pub fn Notebook.remove(edit self, id: Int) {
  claim every story in old @stories { story.id == id or @stories.has(story) }
  claim @finds == old @finds and @trenches == old @trenches
  claim if (old self).has_distinct_ids() { @has_distinct_ids() }

  // Otherwise the story goes.
  claim if every story in old @stories {
    story.id != id or any other in old @stories { other.trench == story.trench and other.id != id }
  } {
    @stories == (old @stories).filter(story => story.id != id)
  } else {
    @stories == old @stories
  }

  kept = @stories.filter(story => story.id != id)
  if @stories.all(story => kept.any(other => other.trench == story.trench)) { @stories = kept }
}

pub fn Notebook.finds_of(self, trench: TrenchId) -> List<Find> {
  claim every find: Find { result.has(find) == @finds.has(OwnFind { trench, find }) }

  @finds.filter(own => own.trench == trench).map(own => own.find)
}

// Does nothing if the trench has gone, or doesn't have the find's layer there.
pub fn Notebook.add_find(edit self, trench: TrenchId, find: Find) {
  claim @finds
    == if can_hold(find, trench, @trenches) {
      old @finds + [OwnFind { trench, find }]
    } else {
      old @finds
    }

  claim @stories == old @stories and @trenches == old @trenches and @next_id == old @next_id

  if can_hold(find, trench, @trenches) { @finds.push(OwnFind { trench, find }) }
}

// Adds all the new finds in a register, or none if any of its rows can't be recorded.
pub fn Notebook.paste(edit self, id: TrenchId, register: Str) -> Tally {
  require @has_trench(id)
  spec before = old self
  claim if fails { identical(self, before) }

  // It changes no wall, story or find that was already there.
  claim @stories == before.stories and @trenches == before.trenches and @next_id == before.next_id
  claim before.finds.size <= @finds.size and @finds[..before.finds.size] == before.finds

  // Each row's find is recorded afterward. What's added is just those that weren't, once each.
  claim succeeds == (before.finds_in(register, id) succeeds)
  claim if succeeds and before.finds_in(register, id) returns given {
    added = @finds[before.finds.size..]
    (every find in given { @has_recorded(find, id) })
      and (every own in added {
        own.trench == id and given.has(own.find) and not before.has_recorded(own.find, id)
      })
      and lists.has_no_repeats(added)
      and result.added == added.size
      and result.added + result.skipped == given.size
  }

  given = @finds_in(register, id)
  fresh = without_repeats(given.filter(find => not @has_recorded(find, id)))
  @finds += fresh.map(find => OwnFind { trench: id, find })
  Tally { added: fresh.size, skipped: given.size - fresh.size }
}

// Reads a register against one trench's layers and wall.
fn Notebook.finds_in(self, register: Str, id: TrenchId) -> List<Find> {
  require @has_trench(id)
  claim if succeeds {
    every find in result { can_hold(find, id, @trenches) }
  }

  trench = @trench(id) else panic("the trench has gone")
  read_register(register, trench.entries(), trench.site())
}

// Whether a find came with a trench, or has been added to it.
fn Notebook.has_recorded(self, find: Find, id: TrenchId) -> Bool {
  @finds.has(OwnFind { trench: id, find })
    or Invented.all.any(trench => trench.id == id and trench.dossier().finds.has(find))
}

pub fn Notebook.remove_find(edit self, trench: TrenchId, find: Find) {
  // That find goes. Another of the same name stays, and so does its twin in another trench.
  claim not @finds.has(OwnFind { trench, find })
  claim every own: OwnFind {
    (own.trench == trench and own.find == find) or @finds.has(own) == (old @finds).has(own)
  }

  claim @stories == old @stories and @trenches == old @trenches and @next_id == old @next_id

  @finds.retain(own => own != OwnFind { trench, find })
}

pub fn Notebook.has_trench(self, trench: TrenchId) -> Bool {
  claim result == (@trench(trench) is not none)

  trench is not :own(id) or @trenches.any(own => own.id == id)
}

pub fn Notebook.trench(self, trench: TrenchId) -> Trench? {
  match trench {
    :east_bank => :invented(:east_bank)
    :sluice => :invented(:sluice)
    :breach => :invented(:breach)
    :own(id) => :own(try @trenches.first_where(own => own.id == id)?.survey)
  }
}

// Adds a trench whole, with its finds and stories, or else refuses all of it.
pub fn Notebook.add_trench(edit self, survey: Survey, finds: [Find], accounts: [Account]) -> Int {
  require not accounts.is_empty()
  claim succeeds == can_stand(survey, finds, accounts)
  claim if fails { identical(self, old self) }
  claim if succeeds {
    @trenches.size == old @trenches.size + 1
      and @trenches[..old @trenches.size] == old @trenches
      and @trenches.last() is some(added)
      and added == OwnTrench { id: result, survey: Survey { ..survey, title: added.survey.title } }
      and @finds == old @finds + finds.map(find => OwnFind { trench: :own(result), find })
      and @stories.size == old @stories.size + accounts.size
      and @stories[..old @stories.size] == old @stories
  }

  claim if (old self).has_distinct_ids() { @has_distinct_ids() }

  id = @next_trench
  check_trench(survey, finds, accounts)
  added = @retitled(survey, id)
  var stories = copy @stories, titles = List<Text>()
  for index, account in accounts {
    title = untaken(account.title, titles)
    titles.push(title)
    stories.push(Story {
      id: @next_id + index,
      trench: :own(id),
      account: Account { ..account, title },
    })
  }

  self = Notebook {
    stories,
    finds: @finds + finds.map(find => OwnFind { trench: :own(id), find }),
    trenches: @trenches + [OwnTrench { id, survey: added }],
    next_trench: id + 1,
    next_id: @next_id + accounts.size,
  }

  id
}

// Gives a trench another survey, if all its finds and stories still stand on that, and
// it's still as it was when the edit began.
pub fn Notebook.revise(edit self, before: OwnTrench, survey: Survey) {
  spec edited = TrenchId.own(before.id)
  claim succeeds
    == ((old @trenches).has(before)
      and can_stand(survey, (old self).finds_of(edited), (old self).accounts_of(edited)))
  claim if fails { identical(self, old self) }
  claim @stories == old @stories and @finds == old @finds and @next_id == old @next_id
  claim @trenches.size == old @trenches.size and every i, own in @trenches {
    own
      == if succeeds and (old @trenches)[i] == before {
        OwnTrench { ..before, survey: Survey { ..survey, title: own.survey.title } }
      } else {
        (old @trenches)[i]
      }
  }

  at = @trenches.find(before) else fail Refusal.outdated
  id = before.id
  check_trench(survey, @finds_of(:own(id)), @accounts_of(:own(id)))
  @trenches[at].survey = @retitled(survey, id)
}

// Its stories and finds go with it, and nothing else does.
pub fn Notebook.remove_trench(edit self, id: Int) {
  claim @trenches == (old @trenches).filter(own => own.id != id)
  claim @stories == (old @stories).filter(story => story.trench != :own(id))
  claim @finds == (old @finds).filter(own => own.trench != :own(id))
  claim if (old self).has_distinct_ids() { @has_distinct_ids() }

  @trenches.retain(own => own.id != id)
  @stories.retain(story => story.trench != :own(id))
  @finds.retain(own => own.trench != :own(id))
}

pub fn Notebook.accounts_of(self, trench: TrenchId) -> List<Account> {
  @stories_of(trench).map(story => story.account)
}

// A title that any other trench has gets a number.
fn Notebook.retitled(self, survey: Survey, id: Int) -> Survey {
  claim result == Survey { ..survey, title: result.title }
  claim every find: Find { result.holds(find) == survey.holds(find) }
  claim every account: Account {
    has_layers_of(account, result) == has_layers_of(account, survey)
  }

  others = @trenches.filter(own => own.id != id).map(own => own.survey.title)
  taken = Invented.all.map(trench => "{trench.title}") + others
  Survey { ..survey, title: untaken(survey.title, taken, longest: longest_name) }
}

spec fn can_stand(survey: Survey, finds: [Find], accounts: [Account]) -> Bool {
  flaw_in(survey) is none
    and (every find in finds { survey.holds(find) })
    and every account in accounts { has_layers_of(account, survey) }
}

fn check_trench(survey: Survey, finds: [Find], accounts: [Account]) {
  claim succeeds == can_stand(survey, finds, accounts)

  if flaw_in(survey) is some(flaw) { fail Refusal.flawed(flaw) }
  for find in finds {
    if Site.measured(survey).misplacement(find) is some(why) { fail Refusal.strands(find, why) }
  }

  if accounts.first_where(account => not has_layers_of(account, survey)) is some(account) {
    fail Refusal.lacks_layer_of(account)
  }
}
