// The selected clip's line, drawn over the wall with handles to move it by.
import ../drawing/frame
import ../drawing/ribbons { ghosts_of }
import ../drawing/strata { skyline }
import ../rules/clips { Clip, Grip }
import ../rules/measures { Point, column_spacing, wall_height }
import ../rules/section { Section }
import ../state/desk
import ../state/editor
import ../state/evidence
import ../state/picture

const handle_radius = 9.0

pub view LineHandles(index: Size, clip: Clip) {
  live targets = List.filled_by(
    evidence.bedrock.size,
    column => on_wall(clip.target(column * column_spacing, desk.finish)),
  )
  live left = handle_at(clip.line.left, -1.0)
  live right = handle_at(clip.line.right, 1.0)
  live bar = "M{@left.0} {@left.1}L{@right.0} {@right.1}"

  // A click that ends a drag mustn't select the soil that's behind the handle.
  <g class="line" role="presentation" on.click={event.stop_propagation()}>
    <path class="reach" d={skyline(@targets, picture.scale)}/>
    <path class="bar" d={@bar}/>
    <path
      class="grab"
      d={@bar}
      on.pointerdown={editor.grab(index, :whole, event)}
      on.pointermove={}
    />
    <Handle index={index} grip={:start} at={@left}/>
    <Handle index={index} grip={:end} at={@right}/>
  </g>
}

// A target that's off the top or the bottom of the wall isn't drawn.
fn on_wall(height: Int) -> Int? {
  if 0 < height < wall_height { height } else { none }
}

view Handle(index: Size, grip: Grip, at: (F64, F64)) {
  <circle
    class="handle {grip.name}"
    cx={at.0}
    cy={at.1}
    r={handle_radius}
    on.pointerdown={editor.grab(index, grip, event)}
    on.pointermove={}
  />
}

// Each handle is just outside its end of the line, and inside the picture. So the two never hide
// each other, and an end that's past the wall's can still be pulled back.
fn handle_at(end: Point, outward: F64) -> (F64, F64) {
  middle = picture.scale.x_of(end.x).clamp(handle_radius * 2.5, frame.width - handle_radius * 2.5)
  (middle + outward * handle_radius, min(frame.y_of(end.height), frame.height - handle_radius))
}

// The soil that a cut has destroyed so far, shown where it used to be.
pub view Ghosts(cut: Size, section: Section) {
  for ghost in ghosts_of(cut, section) {
    <path
      class="ghost-soil"
      data-layer={ghost.layer.code()}
      d={ghost.area}
      fill={desk.legend.entry(ghost.layer).color}
    />
  }
}
