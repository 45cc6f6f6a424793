// The main picture, with its caption, and what pointing at it does.
import ./wall { Wall }
import ../drawing/frame
import ../rules/measures { Point, last_year }
import ../state/editor
import ../state/picture
import ../state/playhead
import ../wording/names
import ../wording/probe { Reading }

pub view Stage() {
  var pointed: Point? = none

  fn point(pointer: PointerEvent) {
    @pointed = frame.point_at(pointer.x, pointer.y, pointer.width)
  }

  fn select_soil() {
    place = @pointed else return
    if picture.look is :found { return }
    if picture.patch_at(place) is some(patch) {
      editor.select(patch.laid.clip)
    } else {
      editor.deselect()
    }
  }

  <div
    class="stage"
    class.editing={editor.selected is not none}
    role="presentation"
    on.click={
      point(event)
      select_soil()
    }
    on.pointermove={
      point(event)
      editor.drag_on_wall(event)
    }
    on.pointerleave={@pointed = none}
    on.pointerup={editor.release(event)}
    on.pointercancel={editor.cancel_drag()}
  >
    <Wall/>
    <Caption/>
    if not editor.is_dragging and @pointed is some(place) { <Probe place={place}/> }
  </div>
}

view Caption() {
  live running = editor.clips.filter(clip => clip.span.has(playhead.year))

  <div class="caption">
    if picture.look is :found {
      <strong class="year">"As found"</strong>
    } else {
      <strong class="year">"{playhead.year}" <small>" CE"</small></strong>
    }
    <span class="happening">
      if picture.look is :both and playhead.year == last_year {
        "White lines were found. Red hatching differs."
      } else {
        {@running.map(names.title).join(" · ")}
      }
    </span>
  </div>
}

// The recorded wall doesn't give away when its soil was laid.
fn reading_at(place: Point) -> Reading? {
  if probe.find_near(place, picture.finds) is some(find) { return probe.of_find(find) }
  patch = try picture.patch_at(place)
  if picture.look is :found {
    probe.of_place(place, patch.layer)
  } else {
    probe.of_patch(patch, picture.section)
  }
}

// A label beside the pointer.
view Probe(place: Point) {
  reading = reading_at(place) else return
  across = frame.x_of(place.x) / frame.width * 100.0

  <div
    class="probe"
    style.left="{across}%"
    style.top="{frame.y_of(place.height) / frame.height * 100.0}%"
    style.translate="{-across}% -100%"
  >
    <strong>{reading.title}</strong>
    <span>{reading.detail}</span>
  </div>
}
