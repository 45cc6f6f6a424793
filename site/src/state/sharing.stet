// Passes a story, or a whole trench of one's own, to someone else as a file.
import browser
import json { Json }
import widgets/toasts
import ./desk
import ../rules/accounts { Account }
import ../rules/finds { Find }
import ../rules/flaws { flaw_in_name }
import ../rules/survey { Survey }
import ../trenches/invented { Invented }
import ../wording/refusals

// A full story takes about a tenth of this. Anything larger would only use up the browser's
// storage.
const max_story_bytes = 100_000

// A trench may have any number of stories, but no browser could have saved one as large as this.
const max_trench_bytes = 20_000_000

data StoryFile { trench: Invented, account: Account }
StoryFile is Json

fn StoryFile.is_in_order(self) -> Bool {
  not @account.title.is_blank() and not @account.lays_own_layers()
}

// The notebook judges the survey, and whether the finds and the stories belong on it.
data TrenchFile { survey: Survey, finds: List<Find>, stories: List<Account> }
TrenchFile is Json { is_saved = true }

// It has nothing that the page's own dialogs would have turned down.
fn TrenchFile.is_in_order(self) -> Bool {
  not @stories.is_empty()
    and @stories.all(account => not account.title.is_blank())
    and @finds.all(find => flaw_in_name(find.name) is none)
    and Set.of(@finds).size == @finds.size
}

pub fn download() {
  account = desk.story.account
  match desk.trench {
    :invented(trench) => offer(json.encode(StoryFile { trench, account }), account.title)
    :own(survey) => {
      stories = desk.stories.map(story => story.account)
      offer(json.encode(TrenchFile { survey, finds: desk.own_finds, stories }), survey.title)
    }
  }
}

fn offer(text: Str, title: Str) { Files.download(File([text], "{title}.json")) }

pub action open(file: File) {
  queue if running

  (name, size) = (Files.name(file), Files.size(file))
  text = (if size <= max_trench_bytes { await Files.read_text(file) } else { none }) else ""
  if size <= max_story_bytes
      and json.try_decode<StoryFile>(text) is some(read)
      and read.is_in_order() {
    desk.add_stories(read.trench.id, [read.account]) catch outdated { desk.warn_of(outdated) }
  } else if json.try_decode<TrenchFile>(text) is some(read) and read.is_in_order() {
    desk.add_trench(read.survey, read.finds, read.stories) catch refusal {
      refuse("{name} wasn’t opened. {refusals.of_trench(refusal, read.survey)}")
    }
  } else {
    kind = if text.contains(`"survey"`) { "trench" } else { "story" }
    refuse("{name} isn’t a {kind} that this page can read.")
  }
}

fn refuse(message: Str) { toasts.show(message, kind: :error) }
