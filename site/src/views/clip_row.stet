// One clip's row of the timeline, where it's moved and stretched.
import ./swatch { Swatch, color_of }
import ../drawing/frame { percent_along }
import ../rules/clips { Clip, Grip, Span }
import ../rules/finds { Find }
import ../state/desk
import ../state/editor
import ../state/evidence { Finding }
import ../state/playhead
import ../wording/names

pub view ClipRow(index: Size, clip: Clip) {
  live charges = evidence.marked.filter(finding => finding.culprits.has(index))

  <li
    class="clip-row"
    class.blamed={not @charges.is_empty()}
    class.running={clip.span.has(playhead.year)}
    class.selected={editor.selected == index}
  >
    <span class="name" role="presentation" on.click={editor.select(index)}>
      <Swatch clip={clip}/>
      <span class="title">{names.title(clip, desk.legend)}</span>
      <Charges findings={@charges}/>
    </span>
    <div
      class="lane"
      on.pointermove={editor.drag_in_time(event)}
      on.pointerup={editor.release(event)}
      on.pointercancel={editor.cancel_drag()}
    >
      <Bar index={index} clip={clip}/>
      for finding in @charges {
        if finding.problem is :sealed_early(find, _, seal) and seal.clip == index {
          <TooSoon find={find} sealed={seal.year}/>
        }
      }
    </div>
  </li>
}

view Bar(index: Size, clip: Clip) {
  fn nudge(key: KeyEvent) {
    if key.ctrl or key.meta or key.alt or editor.is_dragging { return }
    steps = match key.key {
      "ArrowLeft" => -1
      "ArrowRight" => 1
      else => return
    }

    key.prevent_default()
    editor.select(index)
    editor.replace_clip(index, Clip {
      ..clip,
      span: clip.span.moved(if key.shift { :end } else { :whole }, steps),
    })
  }

  <div
    class="extent"
    style.left="{percent_along(clip.span.start)}%"
    style.right="{100.0 - percent_along(clip.span.end)}%"
  >
    <button
      class="plain clip"
      class.cut={clip.work.is_cut()}
      style.background-color={color_of(clip.work)}
      aria-label="{names.title(clip, desk.legend)}, {names.years(clip.span)}"
      aria-pressed={editor.selected == index}
      on.click={editor.select(index)}
      on.keydown={nudge(event)}
      on.pointerdown={editor.grab(index, :whole, event)}
      on.pointermove={}
    ></button>
    for grip in [Grip.start, Grip.end] {
      <span
        class="grip {grip.name}"
        on.pointerdown={editor.grab(index, grip, event)}
        on.pointermove={}
      ></span>
    }
    <span class="years {label_side(clip.span)}">{names.years(clip.span)}</span>
  </div>
}

// A clip's years go wherever there's room for them.
fn label_side(span: Span) -> Literal {
  if span.end <= 1450 { "after" } else if span.start >= 950 { "before" } else { "inside" }
}

// The numbers of the findings that blame a clip. There's only room for three.
view Charges(findings: [Finding]) {
  shown = if findings.size > 3 { 2 } else { findings.size }

  <span class="charges">
    for finding in findings[..shown] { <span class="flag">"{finding.number}"</span> }
    if shown < findings.size { <small>"+{findings.size - shown}"</small> }
  </span>
}

// The years by which a clip comes too soon for a find.
view TooSoon(find: Find, sealed: Int) {
  <div
    class="too-soon"
    style.left="{percent_along(sealed)}%"
    style.right="{100.0 - percent_along(find.made)}%"
    data-tip="{find.name}, made in {find.made} or later"
  ></div>
}
