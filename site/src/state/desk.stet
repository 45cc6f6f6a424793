// The saved notebook, and which of its stories is open.
import json { Json }
import storage
import ./notebook { Notebook }
import ../trenches/trenches { Trench }

data Bookmark { trench: Trench = :east_bank, story: Int = 0 }
Bookmark is Json

live saved = storage.slot("notebook", Notebook())

// Each tab has its own bookmark, so two stories can be open side by side.
live bookmark = storage.slot("bookmark", Bookmark {}, area: :tab)

pub live trench = @bookmark.value.trench
pub live stories = @saved.value.stories_of(@trench)
pub live story = @saved.value.story(@trench, @bookmark.value.story)
pub live clips = @story.account.clips

pub fn open_trench(wanted: Trench) { @bookmark.set(Bookmark { trench: wanted }) }

pub fn open_story(id: Int) { @bookmark.set(Bookmark { trench: @trench, story: id }) }
