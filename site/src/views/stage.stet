// The main picture, with its caption, and what pointing at it does.
import ./wall { Wall }
import ../drawing/frame
import ../drawing/pointing
import ../rules/measures { Point, last_year }
import ../state/desk
import ../state/editor
import ../state/picture
import ../state/playhead
import ../wording/names
import ../wording/probe { Description }

// How far each press of an arrow key goes along the wall and up it.
const step_along = 100
const step_up = 20

pub view Stage() {
  var pointed: Point? = none

  // The clip whose soil was pressed. By the time of the click, a saved field may have replaced it.
  var pressed: Size? = none

  live spot = @pointed else picture.scale.middle()

  fn point(pointer: PointerEvent) {
    @pointed = picture.scale.point_at(pointer.x, pointer.y, pointer.width)
  }

  fn point_by_key(key: KeyEvent) {
    if key.ctrl or key.meta or key.alt { return }
    (right, up) = match key.key {
      "ArrowLeft" => (-step_along, 0)
      "ArrowRight" => (step_along, 0)
      "ArrowUp" => (0, step_up)
      "ArrowDown" => (0, -step_up)
      else => return
    }

    key.prevent_default()
    steps = if key.shift { 10 } else { 1 }
    @pointed = picture.scale.nearest(@spot.x + right * steps, @spot.height + up * steps)
  }

  fn clip_at_spot() -> Size? { picture.patch_at(@spot)?.laid.clip }

  fn select_soil(clip: Size?) {
    if picture.look is :found { return }
    if clip is some(index) { editor.select(index) } else { editor.deselect() }
  }

  <div
    class="stage"
    class.editing={editor.selected is not none}
    role="application"
    tabindex="0"
    aria-label="The soil. The arrow keys point at it, and Enter selects its clip."
    on.keydown={point_by_key(event)}
    on.keydown.enter={select_soil(clip_at_spot())}
    on.blur={@pointed = none}
  >
    <div
      role="presentation"
      on.mousedown={
        point(event)
        @pressed = clip_at_spot()
      }
      on.click={select_soil(@pressed)}
      on.pointermove={
        point(event)
        editor.drag_on_wall(event, picture.scale)
      }
      on.pointerleave={@pointed = none}
      on.pointerup={editor.release(event)}
      on.pointercancel={editor.cancel_drag()}
    >
      <Wall/>
    </div>
    <Caption/>
    <Sight place={@spot}/>
    <div role="status">
      if not editor.is_dragging and @pointed is some(place) { <Probe place={place}/> }
    </div>
  </div>
}

view Caption() {
  live running = editor.clips.filter(clip => clip.span.has(playhead.year))

  <div class="caption">
    if picture.look is :found {
      <strong class="year">"As found"</strong>
    } else {
      <strong class="year">"{playhead.year}" <small>" CE"</small></strong>
    }
    <span class="happening">
      if picture.look is :both and playhead.year == last_year {
        "White lines were found. Red hatching differs."
      } else {
        {@running.map(clip => names.title(clip, desk.legend)).join(" · ")}
      }
    </span>
  </div>
}

// The recorded wall doesn't give away when its soil was laid.
fn description_at(place: Point) -> Description? {
  if pointing.find_near(place, picture.finds, picture.scale) is some(find) {
    return probe.of_find(find, desk.legend)
  }

  patch = try picture.patch_at(place)
  if picture.look is :found {
    probe.of_place(place, patch.layer, desk.legend)
  } else {
    probe.of_patch(patch, picture.section, desk.legend)
  }
}

// This stands in for the pointer while the keys are in use.
view Sight(place: Point) {
  <div
    class="sight"
    style.left="{picture.scale.x_of(place.x) / frame.width * 100.0}%"
    style.top="{frame.y_of(place.height) / frame.height * 100.0}%"
  ></div>
}

// A label beside the pointer.
view Probe(place: Point) {
  description = description_at(place) else return
  across = picture.scale.x_of(place.x) / frame.width * 100.0

  <div
    class="probe"
    style.left="{across}%"
    style.top="{frame.y_of(place.height) / frame.height * 100.0}%"
    style.translate="{-across}% -100%"
  >
    <strong>{description.title}</strong>
    <span>{description.detail}</span>
  </div>
}
