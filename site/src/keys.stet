// The keyboard. There's a list of commands for playing and one for building, and each feeds both
// the keys and its part of the help. The arrows are in neither.
import widgets/shortcuts { Command }

import ./bending
import ./building
import ./game
import ./help
import ./racing
import ./rules/bench { Tool }
import ./rules/drafting { Change }

pub type Action = go | back | use(Tool) | answer | help | build | change(Change)

pub const commands: List<Command<Action>> = [
  Command { id: Action.go, label: "Send her off, and then let go", keys: "space" },
  Command { id: Action.back, label: "Back to the roof", keys: "escape" },
  Command { id: Action.use(:add_pin), label: "Add a pin", keys: "p" },
  Command { id: Action.use(:choose_next), label: "Choose the next pin, or the knob", keys: "n" },
  Command { id: Action.use(:unpin), label: "Unpin", keys: "backspace" },
  Command { id: Action.use(:undo), label: "Undo", keys: "mod+z" },
  Command { id: Action.use(:redo), label: "Redo", keys: "mod+shift+z" },
  Command { id: Action.answer, label: "Architect's line", keys: "a" },
  Command { id: Action.help, label: "How to play", keys: "?" },
]

const build = Command { id: Action.build, label: "Build, or go back to bending", keys: "b" }

pub const building_commands: List<Command<Action>> = [
  build,
  Command { id: Action.change(:add(:wall)), label: "Add a wall", keys: "w" },
  Command { id: Action.change(:add(:gap)), label: "Add a gap", keys: "g" },
  Command { id: Action.change(:add(:door)), label: "Add a door", keys: "d" },
  Command { id: Action.change(:choose_next), label: "Choose the next part", keys: "n" },
  Command { id: Action.change(:remove), label: "Remove the piece", keys: "backspace" },
  Command { id: Action.change(:undo), label: "Undo", keys: "mod+z" },
  Command { id: Action.change(:redo), label: "Redo", keys: "mod+shift+z" },
]

// While the player is building, no key bends the strip.
fn commands_now() -> List<Command<Action>> {
  if building.board is none { return commands + [build] }
  building_commands + commands.filter(it => it.id is not :use(_))
}

var listener = shortcuts.Listener()

pub fn press(event: KeyEvent) {
  chosen = @listener.press(event, commands_now()) else return

  // A space bar that's held a little too long mustn't let go as well.
  if event.repeat { return }
  match chosen {
    :go => game.go()
    :back => if game.is_dragging() { game.cancel_drag() } else { racing.back_to_roof() }
    :use(tool) => {
      game.apply(tool)
      Window.focus("scene")
    }
    :answer => game.toggle_answer()
    :help => help.open()
    :build => if building.board is none { game.start_building() } else { building.stop() }
    :change(change) => {
      building.apply(change)
      Window.focus("scene")
    }
  }
}

// The arrows are only heard on the model itself, since the row of tabs has its own use for them.
pub fn nudge(event: KeyEvent) {
  if event.alt or event.ctrl or event.meta { return }
  step: i8 = if event.shift { 10 } else { 1 }
  (across, up): (i8, i8) = match event.key {
    "ArrowLeft" => (-step, 0)
    "ArrowRight" => (step, 0)
    "ArrowUp" => (0, step)
    "ArrowDown" => (0, -step)
    else => return
  }

  if building.board is not none {
    building.apply(:shift(:whole, across, up))
  } else if bending.bench.chosen is not none {
    game.apply(:nudge(across, up))
  } else {
    return
  }

  event.prevent_default()
}
