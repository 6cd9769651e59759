// What the keyboard can do. The arrows are left to the table's frame, which pans with them.
import widgets/shortcuts { Command, Listener }
import ../rules/geometry { point }
import ./handling { handle_step, turn_step }
import ./running
import ./workbench

const nudge = 10.0

pub type Action =
  | undo
  | redo
  | let_go
  | select(step: Int)
  | move(x: F64, y: F64)
  | turn(degrees: F64)
  | mirror
  | snap
  | uncouple
  | put_back
  | run_trains

pub const all: List<Command<Action>> = [
  Command { id: :undo, label: "Undo", keys: "mod+z" },
  Command { id: :redo, label: "Redo", keys: "mod+shift+z" },
  Command { id: :let_go, label: "Cancel a drag, or choose nothing", keys: "escape" },
  Command { id: :select(1), label: "Select the next piece", keys: "n" },
  Command { id: :select(-1), label: "Select the previous piece", keys: "p" },
  Command { id: :move(0.0, -nudge), label: "Move its section up", keys: "w" },
  Command { id: :move(-nudge, 0.0), label: "Move it left", keys: "a" },
  Command { id: :move(0.0, nudge), label: "Move it down", keys: "s" },
  Command { id: :move(nudge, 0.0), label: "Move it right", keys: "d" },
  Command { id: :turn(-turn_step), label: "Turn it left", keys: "q" },
  Command { id: :turn(turn_step), label: "Turn it right", keys: "e" },
  Command { id: :move(0.0, -1.0), label: "Move it up 1 mm", keys: "shift+w" },
  Command { id: :move(-1.0, 0.0), label: "Move it left 1 mm", keys: "shift+a" },
  Command { id: :move(0.0, 1.0), label: "Move it down 1 mm", keys: "shift+s" },
  Command { id: :move(1.0, 0.0), label: "Move it right 1 mm", keys: "shift+d" },
  Command { id: :turn(-handle_step), label: "Turn it left {handle_step}°", keys: "shift+q" },
  Command { id: :turn(handle_step), label: "Turn it right {handle_step}°", keys: "shift+e" },
  Command { id: :mirror, label: "Mirror it, left for right", keys: "m" },
  Command { id: :snap, label: "Snap it onto a nearby loose end", keys: "j" },
  Command { id: :uncouple, label: "Uncouple the piece", keys: "u" },
  Command { id: :put_back, label: "Put the piece back", keys: "delete" },
  Command { id: :put_back, label: "Or, to do the same", keys: "backspace" },
  Command { id: :run_trains, label: "Run or stop the trains", keys: "t" },
]

var listener = Listener()

pub fn press(key: KeyEvent) {
  if key.in_text_field { return }

  match @listener.press(key, all) else return {
    :undo => workbench.undo()
    :redo => workbench.redo()
    :let_go => if handling.is_dragging {
      handling.cancel_drag()
    } else {
      workbench.choose_nothing()
    }
    :select(step) => handling.select_another(step)
    :move(x, y) => handling.nudge_section(point(x, y))
    :turn(degrees) => handling.turn_section(degrees)
    :mirror => handling.mirror_section()
    :snap => handling.snap_section()
    :uncouple => handling.uncouple_piece()
    :put_back => handling.put_back_piece()
    :run_trains => running.toggle()
  }
}
