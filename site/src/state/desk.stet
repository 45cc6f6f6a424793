// The saved notebook, which of its stories is open, and the changes that can be undone.
//
// A tab may be showing a notebook that another has since changed. So each change starts with
// `check_current`, naming what it rests on, or else says why it needn't. If the tab is out of date,
// the change fails with `Outdated` and saves nothing, and its caller tells the visitor.
import browser
import json { Json }
import storage
import extra/undo
import widgets/toasts
import ./notebook { Notebook, Outdated, OwnTrench, Story, Tally }
import ../rules/accounts { Account, Heading }
import ../rules/clips { Clip }
import ../rules/finds { Find }
import ../rules/survey { Survey }
import ../trenches/trenches { Trench, TrenchId }
import ../wording/refusals

const notebook_key = "notebook"

data Bookmark { trench: TrenchId = :east_bank, story: Int = 0 }
Bookmark is Json

// A version knows which story's change led to it. Undo and Redo open that story, so that they never
// change one that's out of sight.
data Version { notebook: Notebook, changed_in: Bookmark }

// What a change rests on, as this tab showed it. Each case includes the open trench.
type Basis = trench | contents(List<Story>, List<Find>) | story(Story) | story_id(Int)

var history = undo.History<Version>.new(max_steps: 200)
var changed_in = Bookmark {}

// This goes up whenever the open story is replaced, and not just edited. Whatever refers to one of
// its clips by position is then out of date.
pub var sitting = 0

live saved = storage.slot(
  notebook_key,
  Notebook(),
  from_text: Notebook.from_saved,
  on.outside_change: forget_history(),
)

// Each tab has its own bookmark, so two stories can be open side by side.
live bookmark = storage.slot("bookmark", Bookmark {}, area: :tab)

// A bookmark can outlast its trench, which may be deleted or undone in any tab.
pub live trench_id: TrenchId = if @saved.value.has_trench(@bookmark.value.trench) {
  @bookmark.value.trench
} else {
  :east_bank
}

pub live trench: Trench = @saved.value.trench(@trench_id) else panic("the trench has gone")
pub live legend = @trench.legend()
pub live finish = @trench.finish()
pub live own_trenches = @saved.value.trenches
pub live own_trench = @own_trenches.first_where(own => @trench_id == :own(own.id))
pub live stories = @saved.value.stories_of(@trench_id)
pub live story = @saved.value.story(@trench_id, @bookmark.value.story)
pub live own_finds = @saved.value.finds_of(@trench_id)
pub live is_unreadable = @saved.is_unreadable
pub live can_undo = @history.can_undo()
pub live can_redo = @history.can_redo()

pub fn download_saved_text() {
  text = Storage.get(:local, notebook_key) else return
  Files.download(File([text], "Saved notebook.json"))
}

pub fn open_trench(wanted: TrenchId) {
  if wanted != @trench_id { open(Bookmark { trench: wanted }) }
}

pub fn open_story(id: Int) { open(Bookmark { trench: @trench_id, story: id }) }

fn open(wanted: Bookmark) {
  @bookmark.set(wanted)
  @sitting += 1
}

pub fn set_clips(clips: [Clip]) {
  account = Account { ..@story.account, clips: copy clips }
  if account == @story.account { return }
  check_current(:story(@story))
  id = @story.id
  change(notebook => notebook.rewrite(id, account))
}

// A move of its clips doesn't matter here. The notebook checks `before`, which is the story's
// heading as it was when its box was opened.
pub fn rename_story(before: Heading, after: Heading) {
  id = @story.id
  check_current(:story_id(id))
  change(notebook => notebook.rename(id, before, after))
}

// Adds stories to a trench as one step, and opens the last of them. An invented trench never
// changes, and a file's story goes to one whichever trench is open, so that needs no check.
pub fn add_stories(to: TrenchId, accounts: [Account]) {
  if to is :own(_) { check_current(:trench) }
  change(notebook => for account in accounts { notebook.add(to, account) })
  open_newest(to)
}

pub fn remove_story() {
  check_current(:story(@story))
  toasts.show("“{@story.account.title}” is deleted. Undo brings it back.")
  id = @story.id
  change(notebook => notebook.remove(id))
  open(Bookmark { trench: @trench_id })
}

// Adds a trench as one step, and opens its last story. It rests on nothing that's in the notebook,
// so there's nothing to check.
pub fn add_trench(survey: Survey, finds: [Find], accounts: [Account]) {
  change(notebook => _ = notebook.add_trench(survey, finds, accounts))
  open_newest(:own(@own_trenches.last()?.id else panic("the trench has just been added")))
}

// The sheet stays open even if its trench goes, so the open trench isn't the one to check. The
// notebook checks `before`, which is the trench as it was when its sheet was opened.
pub fn revise_trench(before: OwnTrench, survey: Survey) {
  change(notebook => notebook.revise(before, survey))
}

pub fn remove_trench() {
  :own(id) = @trench_id else return
  check_current(:contents(@stories, @own_finds))
  toasts.show("“{@trench.title()}” is deleted, with its stories and finds. Undo brings it back.")
  change(notebook => notebook.remove_trench(id))
  open(Bookmark {})
}

pub fn add_find(find: Find) {
  check_current(:trench)
  to = @trench_id
  change(notebook => notebook.add_find(to, find))
}

pub fn paste_finds(register: Str) -> Tally {
  check_current(:trench)
  to = @trench_id
  change(notebook => notebook.paste(to, register))
}

// This needs no check. A find is never edited, so just the one that was shown can go, and nothing
// happens if it has gone already.
pub fn remove_find(find: Find) {
  from = @trench_id
  change(notebook => notebook.remove_find(from, find))
}

fn open_newest(to: TrenchId) {
  newest = @saved.value.stories_of(to).last() else panic("every trench has a story")
  @changed_in = Bookmark { trench: to, story: newest.id }
  open(@changed_in)
}

// Makes a change as one step that can be undone, unless it changes nothing.
fn change<R: Owned, E>(make_change: pure fn(edit Notebook) -> R fails E) -> R fails E {
  catch_up()
  before = version()
  place = Bookmark { trench: @trench_id, story: @story.id }
  outcome = @saved.change(notebook => make_change(edit notebook))
  if @saved.value == before.notebook { return outcome }
  @history.record(before)
  @changed_in = place
  outcome
}

fn version() -> Version { Version { notebook: @saved.value, changed_in: @changed_in } }

pub fn undo_change() {
  catch_up()
  var wanted = version()
  place = @changed_in
  if @history.undo(edit wanted) { restore(wanted, place) }
}

pub fn redo_change() {
  catch_up()
  var wanted = version()
  if @history.redo(edit wanted) { restore(wanted, wanted.changed_in) }
}

fn restore(wanted: Version, place: Bookmark) {
  was_open = (@story.id, @story.account.clips.size)
  @saved.change(notebook => notebook.restore(wanted.notebook))
  @bookmark.set(place)
  @changed_in = wanted.changed_in
  if (@story.id, @story.account.clips.size) != was_open { @sitting += 1 }
}

// A tab that's frozen, or kept for the Back button, doesn't hear what other tabs save. So this
// comes before every write.
fn catch_up() {
  known = copy @saved.value
  @saved.read_again()
  if @saved.value != known { forget_history() }
}

// Catches up with the other tabs, and fails if that changes the open trench, or what else was
// shown.
fn check_current(take shown: Basis) {
  shown_trench = copy @trench
  catch_up()
  if @trench != shown_trench { fail Outdated.trench }
  match shown {
    :trench => {}
    :contents(stories, finds) => if @stories != stories or @own_finds != finds {
      fail Outdated.trench
    }
    :story(story) => if @story != story { fail Outdated.story }
    :story_id(id) => if @story.id != id { fail Outdated.story }
  }
}

pub fn warn_of(outdated: Outdated) { toasts.show(refusals.of_outdated(outdated), kind: :warning) }

// Undoing past another tab's change would erase that tab's work.
fn forget_history() {
  @history.clear()
  @sitting += 1
}
