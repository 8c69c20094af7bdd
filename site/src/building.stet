// The state of building, which is only ever done on an unsigned model, between rounds.
import ./game
import ./rules/design { Design }
import ./rules/drafting { Change, Drafting }
import ./rules/grips { Grip }
import ./rules/vector { Vector }

// This is kept while the model is ridden, so that Undo still works afterward.
var drafting: Drafting? = none
var is_on = false

// This is none unless the player is building.
pub live board: Drafting? = if @is_on { @drafting } else { none }

// The design as a drag has it so far. It's on show, but isn't saved until the drag ends.
pub live sketch: Design? = if @board is some(it) and it.is_dragging() { it.design } else { none }

tested claim if @board is some(shown) {
  game.round.stage == :bending and game.kept?.work == :unsigned(shown.design)
}

pub fn start() {
  design = game.kept?.unsigned() else return
  if game.round.is_under_way() { return }
  game.drop()
  game.back_to_roof()
  if @drafting is none { @drafting = Drafting(design) }
  @is_on = true
}

pub fn stop() {
  drop()
  @is_on = false
}

pub fn put_away() {
  @is_on = false
  @drafting = none
}

// If another tab has changed the design, Undo mustn't erase that.
pub fn follow(saved: Design?) {
  design = saved else return put_away()
  if @drafting is some(known) and known.settled() != design { @drafting = Drafting(design) }
}

pub fn apply(change: Change) { work(it => it.apply(change)) }
pub fn grab(grip: Grip, point: Vector, slack: F64) { work(it => it.grab(grip, point, slack)) }
pub fn drag(point: Vector) { work(it => it.drag_to(point)) }
pub fn drop() { work(it => it.drop()) }
pub fn cancel_drag() { work(it => it.cancel()) }

fn work(step: fn(edit Drafting)) {
  if not @is_on { return }
  if edit @drafting is some(it) { step(edit it) }
  if @drafting is some(it) { game.redesign(it.settled()) }
}
