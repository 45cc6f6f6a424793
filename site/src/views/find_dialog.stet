// Adds a find of the visitor's own to the record, to see which stories it would rule out.
import widgets/dialog
import ./marks { Finds }
import ./scenery { Backdrop }
import ./soil { Ground }
import ../drawing/frame
import ../drawing/strata { strata_of }
import ../rules/finds { Find, FindYear, first_find_year }
import ../rules/measures { Point, last_year }
import ../rules/walls
import ../state/desk
import ../state/evidence
import ../state/picture
import ../wording/names

// How far an arrow key moves the spot.
const key_step = 100

pub view FindDialog(on.close) {
  var name = ""
  var made: Int? = none
  var spot = picture.scale.middle()
  var complaint = ""

  live layer = walls.soil_at(@spot, evidence.record.wall)?.layer

  fn submit() {
    if @name.is_blank() { return complain("Say what was found.") }
    year = FindYear.of(@made else 0)
      else return complain("Give a year from {first_find_year} to {last_year}.")
    soil = @layer else return complain("Choose a spot in the soil.")
    find = Find { name: @name.trim(), layer: soil, at: @spot, made: year }
    if evidence.record.finds.has(find) { return complain("That find is already in the record.") }
    desk.add_find(find) catch outdated { return desk.warn_of(outdated) }
    on.close()
  }

  fn complain(message: Str) { @complaint = message }

  <dialog.Dialog class="find-dialog" aria-label="Record a find" on.close={on.close()}>
    <form on.submit={submit()} on.input={@complaint = ""}>
      <h2>"Record a find"</h2>
      <div class="fields">
        <label>"What was found" <input maxlength="40" value={edit @name}/></label>
        <label>"Earliest year it was made" <input inputmode="numeric" value={edit @made}/></label>
      </div>
      <SpotPicker spot={edit @spot}/>
      <p class="spot" role="status">
        "{names.meters(@spot.x)} along and {names.meters(@spot.height)} up, "
        if @layer is some(soil) {
          "in {names.soil(soil, desk.legend)}."
        } else {
          "where there’s no soil."
        }
        " Click the wall to move it."
      </p>
      <footer>
        <p class="danger" role="alert">{@complaint}</p>
        <button type="button" on.click={on.close()}>"Cancel"</button>
        <button class="primary">"Add to the record"</button>
      </footer>
    </form>
  </dialog.Dialog>
}

view SpotPicker(edit spot: Point) {
  live strata = strata_of(evidence.record.wall)

  fn move(right: Int, up: Int) {
    @spot = picture.scale.nearest(@spot.x + right * key_step, @spot.height + up * key_step)
  }

  <div
    class="picker"
    role="application"
    tabindex="0"
    aria-label="Where it was found. The arrow keys move the spot."
    on.pointerdown={@spot = picture.scale.point_at(event.x, event.y, event.width)}
    on.keydown.left.prevent={move(-1, 0)}
    on.keydown.right.prevent={move(1, 0)}
    on.keydown.up.prevent={move(0, 1)}
    on.keydown.down.prevent={move(0, -1)}
  >
    <svg viewBox="0 0 {frame.width} {frame.height}" aria-hidden="true">
      <Backdrop/>
      <Ground wall={evidence.record.wall} strata={@strata} legend={desk.legend}/>
      <Finds finds={evidence.record.finds} year={last_year} scale={picture.scale}/>
      <circle cx={picture.scale.x_of(@spot.x)} cy={frame.y_of(@spot.height)} r="13"/>
    </svg>
  </div>
}
