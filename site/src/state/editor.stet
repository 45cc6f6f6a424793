// Selecting, dragging and changing the open story's clips.
import ./desk
import ./new_clips { new_clip }
import ./playhead
import ../drawing/frame { Scale }
import ../rules/accounts { max_clips }
import ../rules/clips { Clip, Grip, WorkKind }
import ../rules/measures { first_year, last_year, step_years }
import ../rules/walls { Bedrock }

// A line is dragged in steps of this many millimeters.
const line_step = 50

// A clip's position only means something during the sitting in which it was chosen.
data Choice { index: Size, sitting: Int }

// How far a drag has gone.
type Shift = still | in_time(steps: Int) | on_wall(right: Int, up: Int)

// A drag is only a preview until the pointer is let go.
data Drag { clip: Choice, grip: Grip, pointer: Int, from: (F64, F64), shift: Shift = :still }

var selection: Choice? = none
var drag: Drag? = none

pub live selected = if @selection?.sitting == desk.sitting { @selection?.index } else { none }
live current_drag: Drag? = if @drag?.clip.sitting == desk.sitting { @drag } else { none }
pub live is_dragging = @current_drag is not none

// The open story's clips, as they'd be if the pointer were let go now.
pub live clips = after_drag(desk.story.account.clips, @current_drag)
pub live is_full = @clips.size >= max_clips

fn after_drag(take saved: List<Clip>, dragging: Drag?) -> List<Clip> {
  held = dragging else return saved
  edit clip = saved[held.clip.index]
  match held.shift {
    :still => {}
    :in_time(steps) => clip.span = clip.span.moved(held.grip, steps)
    :on_wall(right, up) => clip.line = clip.line.moved(held.grip, right, up)
  }

  saved
}

pub fn select(index: Size) { @selection = Choice { index, sitting: desk.sitting } }

// Its handles go with the selection, so a drag of one would never hear that it had ended.
pub fn deselect() { (@selection, @drag) = (none, none) }

fn save(changed: [Clip]) {
  desk.set_clips(changed) catch outdated { desk.warn_of(outdated) }
}

pub fn replace_clip(index: Size, clip: Clip) {
  var changed = copy desk.story.account.clips
  changed[index] = clip
  save(changed)
}

// The playhead moves on to the new clip's end, where its work can be seen.
pub fn add_new(kind: WorkKind, rock: Bedrock) {
  clip = new_clip(kind, desk.trench, rock, @clips, playhead.year)
  add_clip(clip)
  playhead.go_to(max(playhead.year, clip.span.end))
}

pub fn add_clip(clip: Clip) {
  if @is_full { return }
  desk.set_clips(desk.story.account.clips + [clip]) catch outdated { return desk.warn_of(outdated) }
  select(desk.story.account.clips.size - 1)
}

pub fn remove_selected() {
  index = @selected else return
  deselect()
  var changed = copy desk.story.account.clips
  changed.remove(index)
  save(changed)
}

// Only the main button drags, and a second finger doesn't take over from the first. The clip isn't
// selected until it moves, which gives a half-typed field of the last one time to be saved.
pub fn grab(index: Size, grip: Grip, press: PointerEvent) {
  if press.button != 0 or (@current_drag is some(held) and held.pointer != press.id) { return }
  clip = Choice { index, sitting: desk.sitting }
  @drag = Drag { clip, grip, pointer: press.id, from: (press.client_x, press.client_y) }
}

// `move` has to come from an element that's as wide as the whole timeline.
pub fn drag_in_time(move: PointerEvent) {
  held = drag_by(move) else return
  years = (move.client_x - held.from.0) / move.width * F64(last_year - first_year)
  steps = (years / F64(step_years)).round().to_int_clamped(-last_year, last_year)
  @selection = held.clip
  @drag = Drag { ..held, shift: :in_time(steps) }
}

// `move` has to come from an element that's as wide as the picture.
pub fn drag_on_wall(move: PointerEvent, scale: Scale) {
  held = drag_by(move) else return
  (right, up) = scale.distance(move.client_x - held.from.0, move.client_y - held.from.1, move.width)
  @drag = Drag { ..held, shift: :on_wall(nearest_line_step(right), nearest_line_step(up)) }
}

fn nearest_line_step(length: Int) -> Int {
  (length + line_step / 2).floor_div(line_step) * line_step
}

pub fn release(lift: PointerEvent) {
  if drag_by(lift) is none { return }
  dropped = copy @clips
  @drag = none
  save(dropped)
}

pub fn cancel_drag() { @drag = none }

fn drag_by(pointer: PointerEvent) -> Drag? {
  if @current_drag?.pointer == pointer.id { @current_drag } else { none }
}
