// Starts, renames, deletes and shares stories.
import icons { Icon }
import uploads
import widgets/dialog
import widgets/menus { Menu, MenuItem }
import ../rules/accounts { Account, Heading, empty_account }
import ../state/desk
import ../state/sharing
import ../trenches/invented { Invented }
import ../wording/refusals

fn add(accounts: [Account]) {
  desk.add_stories(desk.trench_id, accounts) catch outdated { desk.warn_of(outdated) }
}

fn delete() {
  desk.remove_story() catch outdated { desk.warn_of(outdated) }
}

fn add_solution(trench: Invented) {
  add([
    Account {
      title: "A story that fits",
      argument: "This is one history that builds the wall exactly. The finds would allow later dates too.",
      clips: trench.dossier().true_clips,
    },
  ])
}

pub view StoryMenu() {
  // The story whose title and argument are being edited.
  var renaming: Int? = none

  <Menu class="ghost">
    view label() { "Story" <Icon name={icons.chevron_down}/> }
    <MenuItem on.click={add([empty_account()])}>
      <Icon name={icons.file_plus}/>"Start from bare rock"
    </MenuItem>
    <MenuItem on.click={add([desk.story.account])}>
      <Icon name={icons.copy_plus}/>"Make a copy"
    </MenuItem>
    <MenuItem on.click={@renaming = desk.story.id}><Icon name={icons.pencil}/>"Rename…"</MenuItem>
    <MenuItem on.click={sharing.download()}><Icon name={icons.download}/>"Download"</MenuItem>
    <MenuItem disabled={desk.stories.size == 1} on.click={delete()}>
      <Icon name={icons.trash_2}/>"Delete"
    </MenuItem>
    if desk.trench is :invented(trench) { <Answers trench={trench}/> }
  </Menu>
  <uploads.FileButton
    class="icon ghost"
    aria-label="Open a story or trench file"
    data-tip="Open a story or trench file"
    accept=".json,application/json"
    on.files={for file in value { sharing.open(file) }}
  >
    <Icon name={icons.folder_open}/>
  </uploads.FileButton>
  if @renaming == desk.story.id { <RenameDialog on.close={@renaming = none}/> }
}

// Only an invented trench comes with stories, and with one that's known to fit.
view Answers(trench: Invented) {
  // The accounts that came with the trench, and have since been changed or deleted.
  live lost_originals = trench.dossier().accounts.filter(original => {
    desk.stories.all(story => story.account.clips != original.clips)
  })

  <hr/>
  <MenuItem disabled={@lost_originals.is_empty()} on.click={add(@lost_originals)}>
    <Icon name={icons.history}/>"Bring back the originals"
  </MenuItem>
  <MenuItem on.click={add_solution(trench)}>
    <Icon name={icons.lightbulb}/>"Show a story that fits"
  </MenuItem>
}

view RenameDialog(on.close) {
  var opened_on = desk.story.account.heading()
  var title = desk.story.account.title
  var argument = desk.story.account.argument
  var complaint = ""

  fn save() {
    typed = Heading { title: @title.trim(), argument: @argument.trim() }
    desk.rename_story(@opened_on, typed) catch outdated {
      // Trying again won't help with a heading, so that message stays in the box.
      if outdated is not :heading { return desk.warn_of(outdated) }
      @complaint = refusals.of_outdated(outdated)
      return
    }

    on.close()
  }

  <dialog.Dialog aria-label="Rename the story" on.close={on.close()}>
    <form on.submit={save()}>
      <h2>"Rename the story"</h2>
      <label>"Title" <input maxlength="60" value={edit @title}/></label>
      <label>"Its argument" <textarea maxlength="240" value={edit @argument}></textarea></label>
      <p class="danger" role="alert">{@complaint}</p>
      <footer>
        <button type="button" on.click={on.close()}>"Cancel"</button>
        <button class="primary" disabled={@title.is_blank()}>"Save"</button>
      </footer>
    </form>
  </dialog.Dialog>
}
