// The state of play, and all that can be done to it.
import ./building
import ./rules/bench { Bench, Tool }
import ./rules/design { Design, Signed }
import ./rules/model { Model }
import ./rules/ramp { Ramp }
import ./rules/ride { Ride }
import ./rules/round { Round }
import ./rules/run { Run, level_release }
import ./rules/ticks { Ticks }
import ./rules/vector { Vector }
import ./rules/workshop { Full }
import ./saves { Place }
import ./showing
import ./sound

// A hidden tab gets no frames, so a long gap counts as a short one, and the round waits.
const longest_frame = 250

pub var bench = Bench(Ramp.straight())
pub var round = Round()

// The model that the round was begun on.
var course: Model? = none

// The strip as this tab last read or saved it. Another tab may have saved a newer one since.
var known_draft = @bench.ramp

pub live planks = showing.model.planks(@bench.ramp)
pub live ride = Ride.down(showing.model, @bench.ramp)

// The run that's shown and scored is always that of the strip on the bench, which nobody is
// holding.
tested claim if @round.run() is some(shown) { shown == Run.of(showing.model, @ride, shown.release) }
tested claim @round.stage == :bending or @course == showing.model
tested claim @round.stage == :bending or not @bench.is_dragging()

// Building is only done between rounds, and on the unsigned model that's on show.
tested claim if building.board is some(board) {
  @round.stage == :bending and showing.kept?.work == :unsigned(board.design)
}

// The best score is the tea of the run that the starred thread shows.
tested claim if showing.notebook.best() is some(best) {
  showing.threads.any(it => it.ramp == best.ramp and it.run.tea() == showing.notebook.best_tea())
}

// On the model that's shown, the architect's line earns just the score that sets the marks.
tested claim if showing.kept?.signed() is some(signed) {
  Run.of(showing.model, Ride.down(showing.model, showing.model.answer), signed.signing.release)
      .tea()
    == showing.architects_tea
}

// The run that this ramp would give with perfect timing.
pub live forecast =
  Run.of(showing.model, @ride, level_release(showing.model, @ride) else likely_release())

// A ramp that doesn't finish has no perfect release, so the architect's stands in for it.
fn likely_release() -> Ticks {
  if @ride.mishap is none { 0 } else { showing.architects_tea else 0 }
}

task open_last_model { show(saves.last_place()) }

pub fn open(chosen: Place) {
  if chosen == showing.place { return }
  drop()
  show(chosen)
  saves.set_last_place(chosen)
}

fn show(chosen: Place) {
  back_to_roof()
  building.put_away()
  showing.turn_to(chosen)
  @bench = Bench(showing.notebook.draft)
  @known_draft = @bench.ramp
}

// The model that's on show may have been changed, signed or deleted, here or in another tab.
pub fn catch_up() {
  if showing.is_deleted { show(:shelf(0)) }
  building.follow_save()
  if @course != showing.model { back_to_roof() }
}

pub fn open_copy_of(design: Design) fails Full { open(saves.add_copy_of(design)) }
pub fn open_received(signed: Signed) fails Full { open(saves.receive(signed)) }

pub fn start_building() {
  :workshop(number) = showing.place else return
  if showing.kept?.unsigned() is none or @round.is_under_way() { return }
  drop()
  back_to_roof()
  building.start(number)
}

pub fn sign(offered: Ticks?) {
  :workshop(number) = showing.place else return
  if @round.is_under_way() { return }
  drop()
  saves.sign(number, offered)
  catch_up()
}

pub fn delete(number: Int) {
  saves.delete(number)
  catch_up()
}

task keep_time {
  run while @round.stage != :bending

  var last_frame = (await Window.next_frame()).floor()
  loop {
    now = (await Window.next_frame()).floor()
    elapsed = u16((now - last_frame).to_int_clamped(0, longest_frame))
    last_frame = now
    if @round.advance(elapsed, showing.friend.ticks()) is some(ended) { record(ended) }
  }
}

fn record(ended: Run) {
  sound.announce(ended.verdict)
  saves.record(showing.place, @bench.ramp, ended)
}

fn save_draft() {
  if @bench.ramp == @known_draft { return }
  @known_draft = @bench.ramp
  saves.bend(showing.place, @bench.ramp)
}

// The one button: it sends her off, and then lets go.
pub fn go() {
  match @round.stage {
    :sipping => {
      @round.let_go(showing.model, @ride)
      sound.clink()
    }
    :riding(_) => {}
    else => {
      drop()
      building.stop()
      @round = Round.pushed_off()
      @course = showing.model
      sound.push_off()
    }
  }
}

pub fn back_to_roof() { @round = Round() }

// The ramp can't change under a sledge, so working on it brings both back to the roof.
pub fn grab(point: Vector, reach: F64) {
  if not @round.is_under_way() and @bench.grab(showing.model, point, reach) { back_to_roof() }
}

// What's being dragged is the strip or else, while building, a part of the model.
pub fn is_dragging() -> Bool { @bench.is_dragging() or building.is_dragging() }

pub fn drag(point: Vector) {
  building.drag(point)
  @bench.drag(showing.model, point)
}

pub fn cancel_drag() {
  building.cancel_drag()
  @bench.cancel()
}

pub fn drop() {
  building.drop()
  @bench.drop()
  save_draft()
}

pub fn apply(tool: Tool) {
  if @round.is_under_way() { return }
  back_to_roof()
  @bench.apply(showing.model, tool)
  save_draft()
}

pub fn toggle_answer() {
  if @round.is_under_way() or not showing.may_see_answer { return }
  back_to_roof()
  showing.toggle_answer()
}
