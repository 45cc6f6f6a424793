// The selected clip's details, as fields.
import icons { Icon }
import ./clicks { HoldFocus }
import ./swatch { Swatch }
import ../rules/clips { Clip, Grip, Span }
import ../rules/layers { Layer }
import ../rules/measures { Point, step_years }
import ../state/desk
import ../state/editor
import ../state/evidence
import ../state/playhead
import ../wording/effects
import ../wording/names

type Meters = Decimal(2)

pub view Inspector(index: Size, clip: Clip) {
  var has_entry = false

  fn set_span(span: Span) { editor.replace_clip(index, Clip { ..clip, span }) }

  // A field that still has the focus when the page is closed or reloaded reports no change.
  task save_name_on_leaving {
    loop {
      await Window.wait_for(["pagehide"])
      Window.report_change("clip-name")
    }
  }

  <section
    class="inspector"
    aria-label="Selected clip"
    tabindex="-1"
    on.input={@has_entry = true}
    on.focusout={@has_entry = false}
  >
    if @has_entry { <HoldFocus/> }
    <header>
      <Swatch work={clip.work}/>
      <input
        id="clip-name"
        aria-label="Clip name"
        maxlength="60"
        placeholder={names.plain_title(clip.work)}
        value={clip.name}
        on.change={editor.replace_clip(index, Clip { ..clip, name: value.trim() })}
      />
      <button class="icon ghost small" aria-label="Close" on.click={editor.deselect()}>
        <Icon name={icons.x}/>
      </button>
    </header>
    <p class="effect">{effects.effect_of(index, evidence.finished)}</p>
    <div class="fields">
      <label>
        "From"
        <input
          type="number"
          step={step_years}
          value={Int(clip.span.start)}
          on.change={set_span(clip.span.starting_in(value))}
        />
      </label>
      <label>
        "Until"
        <input
          type="number"
          step={step_years}
          value={Int(clip.span.end)}
          on.change={set_span(clip.span.ending_in(value))}
        />
      </label>
      if clip.work.layer() is some(layer) {
        <LayerField
          layer={layer}
          on.choose={editor.replace_clip(index, Clip { ..clip, work: clip.work.laying(value) })}
        />
      }
    </div>
    <details>
      <summary>"Its line, in meters"</summary>
      <div class="fields">
        <EndFields index={index} clip={clip} grip={:start} side="Left" point={clip.line.left}/>
        <EndFields index={index} clip={clip} grip={:end} side="Right" point={clip.line.right}/>
      </div>
    </details>
    <footer>
      <button class="small" on.click={playhead.watch(clip.span)}>
        <Icon name={icons.eye}/>"Watch"
      </button>
      <button class="small" disabled={editor.is_full} on.click={editor.add_clip(clip)}>
        <Icon name={icons.copy_plus}/>"Duplicate"
      </button>
      <button class="small ghost danger" on.click={editor.remove_selected()}>
        <Icon name={icons.trash_2}/>"Remove"
      </button>
    </footer>
  </section>
}

view LayerField(layer: Layer, on.choose: Layer) {
  live on_wall = desk.trench.layers()

  <label class="layer">
    "Layer"
    <select value={layer} on.change={on.choose(value)}>
      for choice in Layer.all if choice == layer or @on_wall.has(choice) {
        <option value={choice.name}>{choice.label}</option>
      }
    </select>
  </label>
}

view EndFields(index: Size, clip: Clip, grip: Grip, side: Str, point: Point) {
  fn move_by(right: Int, up: Int) {
    editor.replace_clip(index, Clip { ..clip, line: clip.line.moved(grip, right, up) })
  }

  <label>
    "{side} end"
    <input
      inputmode="decimal"
      value={in_meters(point.x)}
      on.change={move_by(millimeters(value) - point.x, 0)}
    />
  </label>
  <label>
    "{side} level"
    <input
      inputmode="decimal"
      value={in_meters(point.height)}
      on.change={move_by(0, millimeters(value) - point.height)}
    />
  </label>
}

fn in_meters(length: Int) -> Meters { Meters.units(length / 10) }

// Anything longer than the wall would only be stopped at its edge.
fn millimeters(length: Meters) -> Int { length.units.clamp(0, measures.wall_width / 10) * 10 }
