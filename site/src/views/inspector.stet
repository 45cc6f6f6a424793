// The selected clip's details, as fields.
import icons { Icon }
import ./clicks { HoldFocus }
import ./number_fields { LengthField, YearField }
import ./swatch { Swatch }
import ../rules/clips { Clip, Grip, Span }
import ../rules/layers { Layer }
import ../rules/measures { Point }
import ../state/desk
import ../state/editor
import ../state/evidence
import ../state/playhead
import ../wording/effects
import ../wording/names

pub view Inspector(index: Size, clip: Clip) {
  var has_entry = false

  fn set_span(span: Span) { editor.replace_clip(index, Clip { ..clip, span }) }

  // A field that still has the focus when the page is closed or reloaded reports no change.
  task save_name_on_leaving {
    loop {
      await Window.wait_for(["pagehide"])
      Window.report_change("clip-name")
    }
  }

  <section
    class="inspector"
    aria-label="Selected clip"
    tabindex="-1"
    on.input={@has_entry = true}
    on.focusout={@has_entry = false}
  >
    if @has_entry { <HoldFocus/> }
    <header>
      <Swatch clip={clip}/>
      <input
        id="clip-name"
        aria-label="Clip name"
        maxlength="60"
        placeholder={names.plain_title(clip.work, desk.legend)}
        value={clip.name}
        on.change={editor.replace_clip(index, Clip { ..clip, name: value.trim() })}
      />
      <button class="icon ghost small" aria-label="Close" on.click={editor.deselect()}>
        <Icon name={icons.x}/>
      </button>
    </header>
    <p class="effect">{effects.effect_of(index, evidence.finished, desk.legend)}</p>
    <div class="fields">
      <YearField
        label="From"
        year={clip.span.start}
        on.enter={set_span(clip.span.starting_in(value))}
      />
      <YearField
        label="Until"
        year={clip.span.end}
        on.enter={set_span(clip.span.ending_in(value))}
      />
      if clip.work.layer() is some(layer) {
        <LayerField
          layer={layer}
          on.choose={editor.replace_clip(index, Clip { ..clip, work: clip.work.laying(value) })}
        />
      }
    </div>
    <details>
      <summary>"Its line, in meters"</summary>
      <div class="fields">
        <EndFields index={index} clip={clip} grip={:start} side="Left" point={clip.line.left}/>
        <EndFields index={index} clip={clip} grip={:end} side="Right" point={clip.line.right}/>
      </div>
    </details>
    <footer>
      <button class="small" on.click={playhead.watch(clip.span)}>
        <Icon name={icons.eye}/>"Watch"
      </button>
      <button class="small" disabled={editor.is_full} on.click={editor.add_clip(clip)}>
        <Icon name={icons.copy_plus}/>"Duplicate"
      </button>
      <button class="small ghost danger" on.click={editor.remove_selected()}>
        <Icon name={icons.trash_2}/>"Remove"
      </button>
    </footer>
  </section>
}

view LayerField(layer: Layer, on.choose: Layer) {
  live on_wall = desk.trench.layers()

  fn choose(code: Str) {
    for entry in desk.legend.entries {
      if entry.layer.code() == code { return on.choose(entry.layer) }
    }
  }

  <label class="layer">
    "Layer"
    <select value={layer.code()} on.change={choose(value)}>
      for entry in desk.legend.entries if entry.layer == layer or @on_wall.has(entry.layer) {
        <option value={entry.layer.code()}>{entry.name}</option>
      }
    </select>
  </label>
}

view EndFields(index: Size, clip: Clip, grip: Grip, side: Str, point: Point) {
  fn move_by(right: Int, up: Int) {
    editor.replace_clip(index, Clip { ..clip, line: clip.line.moved(grip, right, up) })
  }

  <LengthField label="{side} end" length={point.x} on.enter={move_by(value - point.x, 0)}/>
  <LengthField
    label="{side} level"
    length={point.height}
    on.enter={move_by(0, value - point.height)}
  />
}
