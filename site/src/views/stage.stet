// The main picture: the trench wall, as the open story has built it by the year at the playhead.
import ./at_work { AtWork }
import ./line_handles { Ghosts, LineHandles }
import ./marks { Finds, Flags }
import ./scenery { Backdrop, Scales }
import ./soil { Ground }
import ../drawing/frame
import ../drawing/strata { strata_of }
import ../rules/column { Patch }
import ../rules/finds { Find }
import ../rules/measures { Point, last_year }
import ../rules/section { Section }
import ../state/editor
import ../state/evidence
import ../state/playhead
import ../wording/names
import ../wording/probe { Reading }

live section = if playhead.year == last_year {
  evidence.finished
} else {
  Section(editor.clips, playhead.year)
}

live strata = strata_of(@section)
live finds = evidence.record.finds.filter(find => is_reached(find, @section))

// A find shows once its own layer has reached it. At the end they all show, even in thin air.
fn is_reached(find: Find, shown: Section) -> Bool {
  shown.year == last_year
    or shown.columns[find.at.column()].patch_at(find.at.height)?.layer == find.layer
}

fn patch_at(point: Point) -> Patch? { @section.columns[point.column()].patch_at(point.height) }

pub view Stage() {
  var pointed: Point? = none

  fn point(pointer: PointerEvent) {
    @pointed = frame.point_at(pointer.x, pointer.y, pointer.width)
  }

  fn select_soil() {
    if patch_at(@pointed else return) is some(patch) {
      editor.select(patch.laid.clip)
    } else {
      editor.deselect()
    }
  }

  <div
    class="stage"
    class.editing={editor.selected is not none}
    role="presentation"
    on.click={
      point(event)
      select_soil()
    }
    on.pointermove={
      point(event)
      editor.drag_on_wall(event)
    }
    on.pointerleave={@pointed = none}
    on.pointerup={editor.release(event)}
    on.pointercancel={editor.cancel_drag()}
  >
    <Wall/>
    <Caption/>
    if not editor.is_dragging and @pointed is some(place) { <Probe place={place}/> }
  </div>
}

view Caption() {
  live running = editor.clips.filter(clip => clip.span.has(playhead.year))

  <div class="caption">
    <strong class="year">"{playhead.year}" <small>" CE"</small></strong>
    <span class="happening">{@running.map(names.title).join(" · ")}</span>
  </div>
}

view Wall() {
  <svg id="wall" viewBox="0 0 {frame.width} {frame.height}" role="img" aria-label="The trench wall">
    <Backdrop/>
    <Ground section={@section} strata={@strata}/>
    for index, clip in editor.clips key index {
      if clip.work.is_cut() and (editor.selected == index or clip.span.has(playhead.year)) {
        <Ghosts cut={index} section={@section}/>
      }
      if clip.span.has(playhead.year) { <AtWork clip={clip} section={@section}/> }
    }
    for bed in @strata.beds if editor.selected == bed.clip { <path class="outline" d={bed.edges}/> }
    <Scales/>
    <Finds finds={@finds} year={playhead.year}/>
    if playhead.year == last_year { <Flags/> }
    if editor.selected is some(index) and editor.clips.get(index) is some(clip) {
      <LineHandles index={index} clip={clip}/>
    }
  </svg>
}

fn reading_at(place: Point) -> Reading? {
  if probe.find_near(place, @finds) is some(find) { return probe.of_find(find) }
  probe.of_patch(try patch_at(place), @section)
}

// A label beside the pointer.
view Probe(place: Point) {
  reading = reading_at(place) else return
  across = frame.x_of(place.x) / frame.width * 100.0

  <div
    class="probe"
    style.left="{across}%"
    style.top="{frame.y_of(place.height) / frame.height * 100.0}%"
    style.translate="{-across}% -100%"
  >
    <strong>{reading.title}</strong>
    <span>{reading.detail}</span>
  </div>
}
