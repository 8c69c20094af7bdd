// What a player can do that touches more than one of showing, bending, building and racing. Those
// keep their own state, and this keeps them in agreement.
import ./bending
import ./building
import ./racing { back_to_roof }
import ./rules/bench { Tool }
import ./rules/ride { Ride }
import ./rules/run { Run }
import ./rules/ticks { Ticks }
import ./rules/vector { Vector }
import ./saves { Place }
import ./showing

// The run that's shown and scored is always that of the model on show and the strip on the bench,
// which nobody is holding.
tested claim if racing.round.run() is some(shown) {
  shown == Run.of(showing.model, bending.ride, shown.release)
}

tested claim racing.round.phase == :bending or racing.course == showing.model
tested claim racing.round.phase == :bending or not bending.bench.is_dragging()

// Building is only done between rounds, and on the unsigned model that's on show.
tested claim if building.board is some(board) {
  racing.round.phase == :bending and showing.kept?.work == :unsigned(board.design)
}

// The best score is the tea of the run that the starred thread shows.
tested claim if showing.notebook.best() is some(best) {
  showing.threads.any(it => it.ramp == best.ramp and it.run.tea() == showing.notebook.best_tea())
}

// On the model that's shown, the architect's line earns just the score that sets the marks.
tested claim if showing.kept?.signed() is some(signed) {
  line = Ride.down(showing.model, showing.model.answer)
  Run.of(showing.model, line, signed.signing.release).tea() == showing.architects_tea
}

task open_last_model { show(saves.last_place()) }

pub fn open(place: Place) {
  if place == showing.place { return }
  drop()
  show(place)
  saves.set_last_place(place)
}

fn show(place: Place) {
  back_to_roof()
  building.put_away()
  showing.turn_to(place)
  bending.load_draft()
}

// The model that's on show may have been signed or deleted, or changed in another tab.
pub fn catch_up() {
  if showing.is_deleted { show(:shelf(0)) }
  building.follow_save()
  if racing.course != showing.model { back_to_roof() }
}

pub fn start_building() {
  :workshop(number) = showing.place else return
  if showing.kept?.unsigned() is none or racing.round.is_under_way() { return }
  drop()
  back_to_roof()
  building.start(number)
}

pub fn sign(offered: Ticks?) {
  :workshop(number) = showing.place else return
  if racing.round.is_under_way() { return }
  drop()
  saves.sign(number, offered)
  catch_up()
}

pub fn delete(number: Int) {
  saves.delete(number)
  catch_up()
}

// The one button: it sends her off, and then lets go.
pub fn go() {
  match racing.round.phase {
    :sipping => racing.let_go()
    :riding(_) => {}
    else => {
      drop()
      building.stop()
      racing.push_off()
    }
  }
}

// The ramp can't change under a sledge, so working on it brings both back to the roof.
pub fn grab(point: Vector, reach: F64) {
  if not racing.round.is_under_way() and bending.grab(point, reach) { back_to_roof() }
}

pub fn apply(tool: Tool) {
  if racing.round.is_under_way() { return }
  back_to_roof()
  bending.apply(tool)
}

pub fn toggle_answer() {
  if racing.round.is_under_way() or not showing.may_see_answer { return }
  back_to_roof()
  showing.toggle_answer()
}

// What's being dragged is the strip or else, while building, a part of the model.
pub fn is_dragging() -> Bool { bending.bench.is_dragging() or building.is_dragging() }

pub fn drag(point: Vector) {
  building.drag(point)
  bending.drag(point)
}

pub fn cancel_drag() {
  building.cancel_drag()
  bending.cancel_drag()
}

pub fn drop() {
  building.drop()
  bending.drop()
}
