// Selecting, dragging and changing the open story's clips.
import ./desk
import ../rules/clips { Clip, Grip }
import ../rules/measures { first_year, last_year, step_years }
import ../trenches/authoring { Account }

// A clip's position only means something during the sitting in which it was selected.
data Selection { index: Size, sitting: Int }

// A drag of the selected clip. It's only a preview until the pointer is let go.
data Drag { selection: Selection, grip: Grip, pointer: Int, from: (F64, F64), preview: Clip }

var selection: Selection? = none
var drag: Drag? = none

pub live selected: Size? = if @selection is some(chosen) and chosen.sitting == desk.sitting {
  chosen.index
} else {
  none
}

live current_drag: Drag? = if @selected is not none and @drag?.selection == @selection {
  @drag
} else {
  none
}

pub live is_dragging = @current_drag is not none

// The open story's clips, as they'd be if the pointer were let go now.
pub live clips = with_preview(desk.story.account.clips, @current_drag)

fn with_preview(take saved: List<Clip>, dragging: Drag?) -> List<Clip> {
  if dragging is some(held) { saved[held.selection.index] = held.preview }
  saved
}

pub fn select(index: Size) { @selection = Selection { index, sitting: desk.sitting } }

pub fn deselect() { @selection = none }

pub fn replace_clip(index: Size, clip: Clip) {
  var changed = copy desk.story.account.clips
  changed[index] = clip
  save(changed)
}

fn save(changed: List<Clip>) {
  @drag = none
  desk.rewrite(Account { ..desk.story.account, clips: changed })
}

// Only the main button drags, and a second finger doesn't take over from the first.
pub fn grab(index: Size, grip: Grip, press: PointerEvent) {
  if press.button != 0 or (@current_drag is some(held) and held.pointer != press.id) { return }
  select(index)
  @drag = Drag {
    selection: Selection { index, sitting: desk.sitting },
    grip,
    pointer: press.id,
    from: (press.client_x, press.client_y),
    preview: desk.story.account.clips[index],
  }
}

// `move` has to come from an element that's as wide as the whole timeline.
pub fn drag_in_time(move: PointerEvent) {
  held = drag_by(move) else return
  years = (move.client_x - held.from.0) / move.width * F64(last_year - first_year)
  steps = (years / F64(step_years)).round().to_int_clamped(-last_year, last_year)
  original = desk.story.account.clips[held.selection.index]
  @drag = Drag { ..held, preview: Clip { ..original, span: original.span.moved(held.grip, steps) } }
}

pub fn release(lift: PointerEvent) {
  held = drag_by(lift) else return
  replace_clip(held.selection.index, held.preview)
}

pub fn cancel_drag() { @drag = none }

fn drag_by(pointer: PointerEvent) -> Drag? {
  if @current_drag?.pointer == pointer.id { @current_drag } else { none }
}
