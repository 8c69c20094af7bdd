// The keyboard. One list feeds both the keys and the help sheet.
import widgets/shortcuts { Command }

import ./game
import ./help
import ./rules/bench { Tool }

pub type Action = go | back | use(Tool) | answer | help

pub const commands: List<Command<Action>> = [
  Command { id: Action.go, label: "Send her off, and then let go", keys: "space" },
  Command { id: Action.back, label: "Back to the roof", keys: "escape" },
  Command { id: Action.use(:add_pin), label: "Add a pin", keys: "p" },
  Command { id: Action.use(:choose_next), label: "Choose the next pin, or the knob", keys: "n" },
  Command { id: Action.use(:unpin), label: "Unpin", keys: "backspace" },
  Command { id: Action.use(:undo), label: "Undo", keys: "mod+z" },
  Command { id: Action.use(:redo), label: "Redo", keys: "mod+shift+z" },
  Command { id: Action.answer, label: "Architect's line", keys: "a" },
  Command { id: Action.help, label: "How to play", keys: "?" },
]

var listener = shortcuts.Listener()

pub fn press(event: KeyEvent) {
  chosen = @listener.press(event, commands) else return

  // A space bar that's held a little too long mustn't let go as well.
  if event.repeat { return }
  match chosen {
    :go => game.go()
    :back => if game.bench.is_dragging() { game.cancel_drag() } else { game.back_to_roof() }
    :use(tool) => {
      game.apply(tool)
      Window.focus("scene")
    }
    :answer => game.toggle_answer()
    :help => help.open()
  }
}

// The arrows are only heard on the model itself, since the row of tabs has its own use for them.
pub fn nudge(event: KeyEvent) {
  if event.alt or event.ctrl or event.meta or game.bench.chosen is none { return }
  step: i8 = if event.shift { 10 } else { 1 }
  match event.key {
    "ArrowLeft" => game.apply(:nudge(-step, 0))
    "ArrowRight" => game.apply(:nudge(step, 0))
    "ArrowUp" => game.apply(:nudge(0, step))
    "ArrowDown" => game.apply(:nudge(0, -step))
    else => return
  }

  event.prevent_default()
}
