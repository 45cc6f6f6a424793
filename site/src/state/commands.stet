// The page's keyboard shortcuts.
import widgets/shortcuts { Command }
import ./desk
import ./editor
import ./evidence
import ./playhead
import ../rules/measures { step_years }

pub type Action = play | back | forward | undo | redo | remove | let_go | help

pub live commands: List<Command<Action>> = [
  Command { id: :play, label: "Play or pause", keys: "p" },
  Command { id: :back, label: "Go back {step_years} years", keys: "," },
  Command { id: :forward, label: "Go on {step_years} years", keys: "." },
  Command { id: :undo, label: "Undo", keys: "mod+z" },
  Command { id: :redo, label: "Redo", keys: "mod+shift+z" },
  Command { id: :remove, label: "Remove the selected clip", keys: "delete" },
  Command { id: :let_go, label: "Cancel a drag, or select nothing", keys: "escape" },
  Command { id: :help, label: "How it works", keys: "?" },
]

pub var shows_help = false

var listener = shortcuts.Listener()

// A field keeps its keys. During a drag, only Escape works.
pub fn press(key: KeyEvent) {
  if key.in_text_field and not editor.is_dragging { return }
  action = @listener.press(key, @commands) else return
  if not editor.is_dragging { run(action) } else if action is :let_go { editor.cancel_drag() }
}

pub fn run(action: Action) {
  match action {
    :play => playhead.play_or_pause()
    :back => playhead.go_to(playhead.year - step_years)
    :forward => playhead.go_to(playhead.year + step_years)
    :undo => desk.undo_change()
    :redo => desk.redo_change()
    :remove => editor.remove_selected()
    :let_go => {
      editor.deselect()
      evidence.clear_spotlight()
    }
    :help => @shows_help = true
  }
}

pub fn close_help() { @shows_help = false }
