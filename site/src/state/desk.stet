// The saved notebook, which of its stories is open, and the changes that can be undone.
import browser
import json { Json }
import storage
import extra/undo
import widgets/toasts
import ./notebook { Notebook, OwnTrench, Tally }
import ../rules/accounts { Account, Heading }
import ../rules/clips { Clip }
import ../rules/finds { Find }
import ../rules/survey { Survey }
import ../trenches/trenches { Trench, TrenchId }

const notebook_key = "notebook"

data Bookmark { trench: TrenchId = :east_bank, story: Int = 0 }
Bookmark is Json

// A version knows which story's change led to it. Undo and Redo open that story, so that they never
// change one that's out of sight.
data Version { notebook: Notebook, changed_in: Bookmark }

var history = undo.History<Version>.new(max_steps: 200)
var changed_in = Bookmark {}

// This goes up whenever the open story is replaced, and not just edited. Whatever refers to one of
// its clips by position is then out of date.
pub var sitting = 0

live saved = storage.slot(
  notebook_key,
  Notebook(),
  from_text: Notebook.from_saved,
  on.outside_change: forget_history(),
)

// Each tab has its own bookmark, so two stories can be open side by side.
live bookmark = storage.slot("bookmark", Bookmark {}, area: :tab)

// A bookmark can outlast its trench, which may be deleted or undone in any tab.
pub live trench_id: TrenchId = if @saved.value.has_trench(@bookmark.value.trench) {
  @bookmark.value.trench
} else {
  :east_bank
}

pub live trench: Trench = @saved.value.trench(@trench_id) else panic("the trench has gone")
pub live legend = @trench.legend()
pub live finish = @trench.finish()
pub live own_trenches = @saved.value.trenches
pub live own_trench = @own_trenches.first_where(own => @trench_id == :own(own.id))
pub live stories = @saved.value.stories_of(@trench_id)
pub live story = @saved.value.story(@trench_id, @bookmark.value.story)
pub live own_finds = @saved.value.finds_of(@trench_id)
pub live is_unreadable = @saved.is_unreadable
pub live can_undo = @history.can_undo()
pub live can_redo = @history.can_redo()

pub fn download_saved_text() {
  text = Storage.get(:local, notebook_key) else return
  Files.download(File([text], "Saved notebook.json"))
}

pub fn open_trench(wanted: TrenchId) {
  if wanted != @trench_id { open(Bookmark { trench: wanted }) }
}

pub fn open_story(id: Int) { open(Bookmark { trench: @trench_id, story: id }) }

fn open(wanted: Bookmark) {
  @bookmark.set(wanted)
  @sitting += 1
}

// Returns false, and changes nothing, if the story has been changed elsewhere since it was shown.
pub fn set_clips(clips: [Clip]) -> ignorable Bool {
  account = Account { ..@story.account, clips: copy clips }
  if account == @story.account { return true }
  if not is_story_current() { return false }
  id = @story.id
  change(notebook => notebook.rewrite(id, account))
  true
}

// `before` is the story's heading as it was when its box was opened. Returns false, and changes
// nothing, if the story has gone or its trench has changed since it was shown.
pub fn rename_story(before: Heading, after: Heading) -> Bool {
  id = @story.id
  if not is_trench_current() { return false }
  if @story.id != id {
    warn_of_change("story")
    return false
  }

  change(notebook => notebook.rename(id, before, after))
  true
}

// Adds stories to a trench as one step, and opens the last of them.
pub fn add_stories(to: TrenchId, accounts: [Account]) {
  if to is :own(_) and not is_trench_current() { return }
  change(notebook => for account in accounts { notebook.add(to, account) })
  open_newest(to)
}

// Adds a trench as one step, and opens its last story.
pub fn add_trench(survey: Survey, finds: [Find], accounts: [Account]) {
  change(notebook => _ = notebook.add_trench(survey, finds, accounts))
  open_newest(:own(@own_trenches.last()?.id else panic("the trench has just been added")))
}

// `before` is the trench as it was when its sheet was opened.
pub fn revise_trench(before: OwnTrench, survey: Survey) {
  change(notebook => notebook.revise(before, survey))
}

pub fn remove_trench() {
  :own(id) = @trench_id else return
  shown = (copy @stories, copy @own_finds)
  if not is_trench_current() { return }
  if (@stories, @own_finds) != shown { return warn_of_change("trench") }
  toasts.show("“{@trench.title()}” is deleted, with its stories and finds. Undo brings it back.")
  change(notebook => notebook.remove_trench(id))
  open(Bookmark {})
}

fn open_newest(to: TrenchId) {
  newest = @saved.value.stories_of(to).last() else panic("every trench has a story")
  @changed_in = Bookmark { trench: to, story: newest.id }
  open(@changed_in)
}

pub fn remove_story() {
  if not is_story_current() { return }
  toasts.show("“{@story.account.title}” is deleted. Undo brings it back.")
  id = @story.id
  change(notebook => notebook.remove(id))
  open(Bookmark { trench: @trench_id })
}

// Returns false, and changes nothing, if the wall has been changed elsewhere since it was shown.
pub fn add_find(find: Find) -> Bool {
  if not is_trench_current() { return false }
  to = @trench_id
  change(notebook => notebook.add_find(to, find))
  true
}

// Returns none, and changes nothing, if the wall has been changed elsewhere since it was shown.
pub fn paste_finds(register: Str) -> Tally? {
  if not is_trench_current() { return none }
  to = @trench_id
  change(notebook => notebook.paste(to, register))
}

pub fn remove_find(find: Find) {
  from = @trench_id
  change(notebook => notebook.remove_find(from, find))
}

// Makes a change as one step that can be undone, unless it changes nothing.
fn change<R: Owned, E>(make_change: pure fn(edit Notebook) -> R fails E) -> R fails E {
  catch_up()
  before = version()
  place = Bookmark { trench: @trench_id, story: @story.id }
  outcome = @saved.change(notebook => make_change(edit notebook))
  if @saved.value == before.notebook { return outcome }
  @history.record(before)
  @changed_in = place
  outcome
}

fn version() -> Version { Version { notebook: @saved.value, changed_in: @changed_in } }

pub fn undo_change() {
  catch_up()
  var wanted = version()
  place = @changed_in
  if @history.undo(edit wanted) { restore(wanted, place) }
}

pub fn redo_change() {
  catch_up()
  var wanted = version()
  if @history.redo(edit wanted) { restore(wanted, wanted.changed_in) }
}

fn restore(wanted: Version, place: Bookmark) {
  was_open = (@story.id, @story.account.clips.size)
  @saved.change(notebook => notebook.restore(wanted.notebook))
  @bookmark.set(place)
  @changed_in = wanted.changed_in
  if (@story.id, @story.account.clips.size) != was_open { @sitting += 1 }
}

// A tab that's frozen, or kept for the Back button, doesn't hear what other tabs save. So this
// comes before every write.
fn catch_up() {
  known = copy @saved.value
  @saved.read_again()
  if @saved.value != known { forget_history() }
}

fn is_story_current() -> Bool {
  shown = copy @story
  if not is_trench_current() { return false }
  if @story != shown { warn_of_change("story") }
  @story == shown
}

fn is_trench_current() -> Bool {
  shown = copy @trench
  catch_up()
  if @trench != shown { warn_of_change("trench") }
  @trench == shown
}

fn warn_of_change(what: Str) {
  toasts.show("Another tab has changed this {what}. Look it over, and try again.", kind: :warning)
}

// Undoing past another tab's change would erase that tab's work.
fn forget_history() {
  @history.clear()
  @sitting += 1
}
