// How to play.
import icons { Icon }
import widgets/dialog
import widgets/shortcuts

import ./game
import ./keys
import ./racing
import ./rules/cups { three_cup_mark, two_cup_mark }
import ./rules/ticks { time_text }
import ./showing

var is_open = false

pub fn open() {
  game.drop()
  if racing.round.phase == :sipping { racing.back_to_roof() }
  @is_open = true
}

pub view Help() {
  <button class="ghost icon" aria-label="How to play" data-tip="How to play" on.click={open()}>
    <Icon name={icons.circle_question_mark}/>
  </button>
  if @is_open {
    <dialog.Dialog class="help" aria-label="How to play" on.close={@is_open = false}>
      <header class="row">
        <h2>"How to play"</h2>
        <button class="end" on.click={@is_open = false}>"Close"</button>
      </header>
      <div class="columns">
        <Instructions/>
        <div>
          <shortcuts.Sheet commands={keys.commands}/>
          <p class="muted">"The arrow keys nudge what's chosen, and go further with Shift."</p>
        </div>
      </div>
      <h3>"The workshop"</h3>
      <div class="columns">
        <WorkshopInstructions/>
        <div>
          <shortcuts.Sheet commands={keys.building_commands}/>
          <p class="muted">
            "While you build, the arrow keys move the chosen part half a meter, or 5 m with Shift. "
            "Tab to its fields to resize it. Enter presses a button or flips a switch."
          </p>
        </div>
      </div>
    </dialog.Dialog>
  }
}

view Instructions() {
  <div>
    <p>
      <strong>"Bend. "</strong>
      "Drag the wooden strip to pin it, in up to six places, and swing the brass knob to aim it. "
      "Double-click either to set it free. Dots show a jump, and a cross shows a spill."
    </p>
    <p>
      <strong>"Linger. "</strong>
      "Send your friend off, and let go when you dare. Finish within a fifth of a second of her, "
      "and your tea is the time that you lingered, less any that you finished behind her."
    </p>
    <p>
      <strong>"Cups. "</strong>
      "Any tea earns one cup. Two take four fifths of the architect's score, and three take "
      "0.05 s less than that score. "
      if showing.architects_tea is some(architects_tea) {
        (two, three) = (two_cup_mark(architects_tea), three_cup_mark(architects_tea))
        "Here the marks are at {time_text(two)} and {time_text(three)}."
      } else {
        "This model has no cups until it's signed."
      }
    </p>
    <p>
      <strong>"Learn. "</strong>
      "Each ride leaves a thread, with a bead for every half second. Your latest beads are tied to "
      "those of your fastest other ride, or to hers: green where you were further on, and red "
      "where you weren't."
    </p>
  </div>
}

view WorkshopInstructions() {
  <div>
    <p>
      <strong>"Build. "</strong>
      "Open the workshop, at the end of the shelf, and copy any model. It keeps up to twelve. Drag "
      "the roof, the terrace or a piece to move it, and a white grip to resize it, or type the "
      "measurements. There's room for six walls, two gaps and two doors, inside the dashed line."
    </p>
    <p>
      <strong>"Try. "</strong>
      "Press Bend to work on the strip, and ride whenever you like. Changing the model keeps "
      "your threads. Each is run again on the model as it now stands, and the one with the most tea "
      "is your best. If a change spoils a run, Undo brings it back, so long as you haven't ridden "
      "since. Once you ride, only the latest best that lost its ★ to a change is held in reserve, "
      "until you ride the signed model. A best that's beaten by a ride isn't held, so Undo may not "
      "bring it back."
    </p>
    <p>
      <strong>"Sign. "</strong>
      "With a best of at least 0.50 s, you can sign it. That run becomes the architect's line and "
      "score. A signed model never changes, so copy it to alter it."
    </p>
    <p>
      <strong>"Send. "</strong>
      "A signed model has a link. Whoever opens it gets the model in their own workshop."
    </p>
  </div>
}
