// Adds many finds to the record at once, from the rows of a spreadsheet.
import widgets/dialog
import widgets/toasts
import ../rules/register { RegisterFault, max_rows }
import ../state/desk
import ../state/notebook { Outdated }
import ../wording/record
import ../wording/refusals

pub view PasteDialog(on.close) {
  var rows = ""
  var complaint = ""

  live layers = desk.trench.entries().map(entry => entry.name).join(", ")

  fn submit() {
    tally = desk.paste_finds(@rows) catch failure {
      match failure {
        RegisterFault(fault) => @complaint = refusals.of_register(fault, desk.legend)
        Outdated(outdated) => desk.warn_of(outdated)
      }

      return
    }

    toasts.show(record.pasted(tally))
    on.close()
  }

  <dialog.Dialog class="paste-dialog" aria-label="Paste finds" on.close={on.close()}>
    <form on.submit={submit()} on.input={@complaint = ""}>
      <h2>"Paste finds"</h2>
      <p class="muted">
        "Paste up to {max_rows} rows. Each has five cells, with tabs or commas between them: "
        "what was found, the earliest year it was made, its layer, meters along, and height. "
        "A find that’s already in the record is skipped."
      </p>
      <label>
        "Rows from your register"
        <textarea spellcheck="false" value={edit @rows}></textarea>
      </label>
      <p class="muted">"This trench’s layers: {@layers}."</p>
      <footer>
        <p class="danger" role="alert">{@complaint}</p>
        <button type="button" on.click={on.close()}>"Cancel"</button>
        <button class="primary">"Add to the record"</button>
      </footer>
    </form>
  </dialog.Dialog>
}
