// Keeps a click from going astray when it's what leaves a half-typed field.
import browser
import ../state/editor

// A field is saved when it loses the focus. A browser takes that at the press, so the entry could
// move what was pressed before the release. While this view is drawn, the field keeps the focus
// until the press has become a click or a drag. It's saved then, before any handler hears of that.
pub view HoldFocus() {
  var is_held = false

  fn hold(press: MouseEvent) {
    // Another field acts on the press itself, and needs the focus for that.
    @is_held = press.button == 0 and around(press, "input, select") is none
    if @is_held { press.prevent_default() }
  }

  task listen {
    window.on_mousedown(press => hold(press), capture: true)
    window.on_click(click => if @is_held { move_focus(click) }, capture: true)
    window.on_pointermove(move => if editor.is_dragging { move_focus(move) }, capture: true)
    await until false
  }
}

// Puts the focus where the press would have.
fn move_focus(event: Event) {
  document.active_element?.blur()
  around(event, "button, summary, [tabindex]")?.focus(focus_visible: false, prevent_scroll: true)
}

fn around(event: Event, selector: Str) -> Element? {
  event.target?.as<Element>()?.closest(selector)
}
