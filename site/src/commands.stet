// The keyboard shortcuts that work anywhere on the page.
import widgets/shortcuts { Command }
import ./editor
import ./reach { Place }

pub type Action = undo | redo | cancel_drag | turn_clockwise | turn_counterclockwise

pub const all: List<Command<Action>> = [
  Command { id: :turn_clockwise, label: "Turn the selected screen clockwise", keys: "]" },
  Command { id: :turn_counterclockwise, label: "Turn it counterclockwise", keys: "[" },
  Command { id: :cancel_drag, label: "Cancel a drag", keys: "escape" },
  Command { id: :undo, label: "Undo", keys: "mod+z" },
  Command { id: :redo, label: "Redo", keys: "mod+shift+z" },
]

pub fn run(chosen: Action) {
  match chosen {
    :undo => editor.step_back()
    :redo => editor.step_forward()
    :cancel_drag => editor.cancel_drag()
    :turn_clockwise => turn_selected(5)
    :turn_counterclockwise => turn_selected(-5)
  }
}

fn turn_selected(degrees: Int) {
  screen = editor.selected else return
  place = editor.plan.place(editor.arrangement, screen)
  editor.move_screen(screen, Place { ..place, turn: (place.turn + degrees).clamp(-90, 90) })
}
