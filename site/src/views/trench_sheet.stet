// The sheet on which a visitor enters the trench that they measured.
import icons { Icon }
import extra/sortable { Sortable }
import widgets/dialog
import ./sheet_preview { Preview }
import ../rules/accounts { empty_account }
import ../rules/legends { Texture }
import ../rules/rows { Owner, read_line }
import ../rules/survey { Survey, max_layers }
import ../state/desk
import ../state/notebook { Outdated, OwnTrench, Refusal }
import ../state/sheets { Draft, Sheet, sheet_for }
import ../wording/refusals

// `editing` is the trench as it was when the sheet was opened, or none for a new one.
pub view TrenchSheet(editing: OwnTrench?, on.close) {
  var sheet = first_sheet(editing)
  var complaint = ""

  live heading = if editing is none { "New trench" } else { "Edit trench" }
  live finds = if editing is some(own) and desk.trench_id == :own(own.id) {
    desk.own_finds
  } else {
    []
  }

  fn save() {
    entered = @sheet.survey() catch bad { return complain(refusals.of_line(bad.owner, bad.fault)) }

    store(entered) catch failure {
      return match failure {
        Refusal(refusal) => complain(refusals.of_trench(refusal, entered))
        Outdated(outdated) => complain(refusals.of_outdated(outdated))
      }
    }

    on.close()
  }

  fn store(entered: Survey) {
    if editing is some(before) {
      desk.revise_trench(before, entered)
    } else {
      desk.add_trench(entered, [], [empty_account()])
    }
  }

  fn complain(message: Str) { @complaint = message }

  // A stray Escape mustn't throw away an afternoon's typing.
  action leave() {
    skip if running

    if @sheet == first_sheet(editing)
        or await dialog.confirm(
          "Discard what you’ve typed?",
          accept: "Discard",
          decline: "Keep it",
          is_destructive: true,
        ) {
      await on.close()
    }
  }

  <dialog.AlertDialog class="trench-sheet" aria-label={@heading} on.close={leave()}>
    <form on.submit={save()} on.input={@complaint = ""}>
      <h2>{@heading}</h2>
      <div class="halves">
        <div class="entries">
          <label>"Title" <input value={edit @sheet.title}/></label>
          <p class="muted">
            "Type or paste each line with a row for each point: meters along, then height. A layer’s row may add “dug” or “worn”, for its face up to the next row."
          </p>
          <div class="line">
            <label>
              "Bedrock’s line"
              <textarea placeholder={"0, 0.5\n12, 0.5"} value={edit @sheet.bedrock}></textarea>
            </label>
            <Fault name="Bedrock" text={@sheet.bedrock} owner={:rock}/>
          </div>
          <Layers sheet={edit @sheet}/>
        </div>
        <Preview sheet={edit @sheet} finds={@finds}/>
      </div>
      <footer>
        <p class="danger" role="alert">{@complaint}</p>
        <button type="button" on.click={on.close()}>"Cancel"</button>
        <button class="primary">"Save"</button>
      </footer>
    </form>
  </dialog.AlertDialog>
}

fn first_sheet(editing: OwnTrench?) -> Sheet {
  if editing is some(own) { sheet_for(own.survey) } else { Sheet.blank() }
}

view Layers(edit sheet: Sheet) {
  live ids = @sheet.layers.map(draft => draft.id)

  fn name_of(id: Size) -> Text { @ids.find(id).map(at => @sheet.name_at(at)) else "" }

  <h3>"Layers, oldest first"</h3>
  <Sortable
    items={@ids}
    id={id => id}
    name={id => name_of(id)}
    label="Layers"
    by_handle_only
    on.move={value.apply(edit @sheet.layers, draft => draft.id)}
  >
    view row(id) {
      at = @ids.find(id) else return
      <LayerFields
        draft={edit @sheet.layers[at]}
        number={at + 1}
        name={@sheet.name_at(at)}
        is_only={@ids.size == 1}
        on.remove={@sheet.layers.retain(draft => draft.id != id)}
      />
    }
  </Sortable>
  <button type="button" disabled={@ids.size == max_layers} on.click={@sheet.add_layer()}>
    <Icon name={icons.plus}/>"Add a layer"
  </button>
}

view LayerFields(edit draft: Draft, number: Int, name: Str, is_only: Bool, on.remove) {
  <div class="layer">
    <input aria-label="Name of layer {number}" placeholder="Name" value={edit @draft.name}/>
    <input type="color" aria-label="Color of layer {number}" value={edit @draft.color}/>
    <select aria-label="Texture of layer {number}" value={edit @draft.texture}>
      for texture in Texture.all { <option value={texture.name}>{texture.name}</option> }
    </select>
    <button
      type="button"
      class="icon ghost"
      aria-label="Remove layer {number}"
      disabled={is_only}
      on.click={on.remove()}
    >
      <Icon name={icons.trash_2}/>
    </button>
    <div class="line">
      <textarea
        aria-label="Top of layer {number}"
        placeholder={"The line of its top, as in\n0, 1.5\n4, 1.5, dug"}
        value={edit @draft.rows}
      ></textarea>
      <Fault name={name} text={@draft.rows} owner={:layer}/>
    </div>
  </div>
}

// Says why some of a line isn't drawn.
view Fault(name: Str, text: Str, owner: Owner) {
  live fault = read_line(text, owner).fault

  if not text.is_blank() and @fault is some(wrong) {
    <small class="fault">{refusals.of_line(name, wrong)}</small>
  }
}
