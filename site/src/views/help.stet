// Explains the page.
import widgets/dialog
import widgets/shortcuts
import ../rules/verdict { least_noticed }
import ../state/commands
import ../wording/names

pub view Help() {
  <dialog.Dialog class="help" aria-label="How it works" on.close={commands.close_help()}>
    <header>
      <h2>"How it works"</h2>
      <button class="primary" on.click={commands.close_help()}>"Back to the trench"</button>
    </header>
    <p>
      "A trench has been cut through an old temple reservoir, and the excavators disagree about how its layers formed. "
      "Each of their stories is a timeline of clips. Play one, see where it contradicts the evidence, and mend it."
    </p>
    <div class="parts">
      <Clips/>
      <Evidence/>
    </div>
    <h3>"A trench of your own"</h3>
    <p>
      "New trench takes the lines that you measured, and reads the contacts from them. Mark one as doubtful, and a story may have it or not. In your own trench, Download saves all of it for a friend."
    </p>
    <h3>"Keys"</h3>
    <p>"On a clip, ← and → move it, and with Shift they move its end."</p>
    <p>
      "On the wall, the arrow keys point at soil, faster with Shift, and Enter selects its clip."
    </p>
    <shortcuts.Sheet commands={commands.commands}/>
    <p class="muted">
      "The first three trenches and their finds are invented. Your work is saved in this browser only."
    </p>
  </dialog.Dialog>
}

view Clips() {
  <section>
    <h3>"Clips"</h3>
    <ul>
      <li>
        "Drag a clip to move it in time, or one of its ends to stretch it. Clips can overlap."
      </li>
      <li>"Select one to see its line on the wall, and drag that to reshape it."</li>
      <li>"Silt and banks build the ground up to their line."</li>
      <li>
        "Channels and wear take it down to theirs. They remove only the soil that’s there at the time."
      </li>
    </ul>
  </section>
}

view Evidence() {
  <section>
    <h3>"Evidence"</h3>
    <ul>
      <li>
        "A ◆ is a find, with the earliest year in which it could have been made. Its soil must not have been sealed by another layer before then. If the wall has it buried, the story has to end with it covered."
      </li>
      <li>"Add your own with Record a find, or from a spreadsheet with Paste finds."</li>
      <li>
        "A contact is where one layer lies directly on another, or on the bedrock. The story needs every recorded one, the right way up, and no others of {names.meters(least_noticed)} or more."
      </li>
      <li>
        "Red lines mark a story’s wrong contacts, and white dots the recorded ones that it lacks."
      </li>
    </ul>
  </section>
}
