// The story's clips, each on its own row, under a ruler of years.
import icons { Icon }
import widgets/menus
import ./clip_row { ClipRow }
import ./swatch { KindIcon }
import ./transport { Transport }
import ../drawing/frame { percent_along }
import ../rules/clips { Clip, WorkKind }
import ../rules/measures { first_year, last_year, step_years }
import ../state/desk
import ../state/editor
import ../state/evidence
import ../state/picture { Look }
import ../state/playhead

pub view Timeline() {
  // The rows follow the saved clips, so none moves away from under a drag.
  live order = in_order_of_starts(desk.story.account.clips)

  <section class="timeline" aria-label="Timeline">
    <div class="toolbar"><Transport/><Looks/><UndoButtons/><AddMenu/></div>
    <div class="tracks">
      <p class="hint">
        if evidence.findings.is_empty() and desk.trench is :own(_) {
          "It fits. Other stories may too."
        } else if evidence.findings.is_empty() {
          "It fits. Now mend one of its rivals."
        } else {
          "Drag the clips until the story fits."
        }
      </p>
      <Ruler/>
      <ol class="rows">
        for index in @order {
          clip = editor.clips.get(index) else continue
          <ClipRow index={index} clip={clip}/>
        }
      </ol>
      if @order.is_empty() {
        <p class="nothing">
          "Nothing has happened yet. Add a clip, and lay the first silt on the bare rock."
        </p>
      }
      <div class="overlay">
        <div class="playhead" style.left="{percent_along(playhead.year)}%"></div>
      </div>
    </div>
  </section>
}

fn in_order_of_starts(clips: [Clip]) -> List<Size> {
  List.filled_by(clips.size, index => Size(index)).sorted_by(index => clips[index].span.start)
}

view Looks() {
  <div class="segmented looks" role="group" aria-label="Show">
    for look in Look.all {
      <button aria-pressed={picture.look == look} on.click={picture.show(look)}>
        {look.label}
      </button>
    }
  </div>
}

view AddMenu() {
  <menus.Menu disabled={editor.is_full}>
    view label() {
      <Icon name={icons.plus}/>if editor.is_full { "The story is full" } else { "Add a clip" }
    }
    for kind in WorkKind.all {
      <menus.MenuItem on.click={editor.add_new(kind, evidence.bedrock)}>
        <KindIcon kind={kind}/>{kind.label}
      </menus.MenuItem>
    }
  </menus.Menu>
}

view UndoButtons() {
  <div class="undo">
    <button
      class="icon ghost"
      aria-label="Undo"
      data-tip="Undo"
      disabled={not desk.can_undo}
      on.click={desk.undo_change()}
    >
      <Icon name={icons.undo_2}/>
    </button>
    <button
      class="icon ghost"
      aria-label="Redo"
      data-tip="Redo"
      disabled={not desk.can_redo}
      on.click={desk.redo_change()}
    >
      <Icon name={icons.redo_2}/>
    </button>
  </div>
}

view Ruler() {
  <div class="ruler">
    for year in first_year..=last_year by 100 {
      <span aria-hidden="true" style.left="{percent_along(year)}%">"{year}"</span>
    }
    <input
      type="range"
      aria-label="Year"
      min={first_year}
      max={last_year}
      step={step_years}
      value={playhead.year}
      on.input={playhead.go_to(value)}
    />
  </div>
}
