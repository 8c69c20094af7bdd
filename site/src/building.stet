// The state of building, which is only ever done on an unsigned model, between rounds.
import ./game
import ./rules/design { Design }
import ./rules/drafting { Change, Drafting }

// This is kept while the model is ridden, so that Undo still works afterward.
var drafting: Drafting? = none
var is_on = false

// This is none unless the player is building.
pub live board: Drafting? = if @is_on { @drafting } else { none }

tested claim if @board is some(shown) {
  game.round.stage == :bending and game.kept?.work == :unsigned(shown.design)
}

pub fn start() {
  design = game.kept?.unsigned() else return
  if game.round.is_under_way() { return }
  game.drop()
  game.back_to_roof()
  if @drafting is none { @drafting = Drafting(design) }
  @is_on = true
}

pub fn stop() { @is_on = false }

pub fn put_away() {
  @is_on = false
  @drafting = none
}

// If another tab has changed the design, Undo mustn't erase that.
pub fn follow(saved: Design?) {
  design = saved else return put_away()
  if @drafting is some(known) and known.design != design { @drafting = Drafting(design) }
}

pub fn apply(change: Change) {
  if not @is_on { return }
  if edit @drafting is some(it) { it.apply(change) }
  if @drafting is some(it) { game.redesign(it.design) }
}
