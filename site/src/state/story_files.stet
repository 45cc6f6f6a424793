// Passes a story to someone else as a file.
import browser
import json { Json }
import widgets/toasts
import ./desk
import ../trenches/authoring { Account }
import ../trenches/invented { Invented }

// A full story takes about a tenth of this. Anything larger would only use up the browser's
// storage.
const max_file_bytes = 100_000

data StoryFile { trench: Invented, account: Account }
StoryFile is Json

pub fn download() {
  :invented(trench) = desk.trench else return
  account = desk.story.account
  Files.download(File([json.encode(StoryFile { trench, account })], "{account.title}.json"))
}

pub action open(file: File) {
  queue if running

  text = if Files.size(file) <= max_file_bytes { await Files.read_text(file) } else { none }
  if json.try_decode<StoryFile>(text else "") is some(read) and not read.account.title.is_blank() {
    desk.add_stories(read.trench.id, [read.account])
  } else {
    toasts.show("{Files.name(file)} isn’t a story that this page can read.", kind: :error)
  }
}
