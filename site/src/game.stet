// The state of play, and all that can be done to it.
import ./building
import ./rules/bench { Bench, Tool }
import ./rules/design { Design, Signed }
import ./rules/kept { Kept }
import ./rules/model { Model }
import ./rules/ramp { Ramp }
import ./rules/ride { Ride }
import ./rules/round { Round }
import ./rules/run { Run, level_release }
import ./rules/thread { threads_in }
import ./rules/ticks { Ticks }
import ./rules/vector { Vector }
import ./rules/workshop { Full }
import ./saves { Exhibit, Place }
import ./sound

// A hidden tab gets no frames, so a long gap counts as a short one, and the round waits.
const longest_frame = 250

pub var place = Place.shelf(0)

// A copy of building.sketch, which can't be read as the page opens.
var sketch: Design? = none

// This is none only from when the model is deleted until `catch_up` goes back to the shelf.
live as_saved = saves.exhibit_at(@place)
live exhibit = as_sketched() else @as_saved else saves.on_shelf(0)

// Running every ride again would slow a drag, so a sketch is shown without them.
fn as_sketched() -> Exhibit? {
  design = try @sketch
  if design == try @as_saved?.kept?.unsigned() { return none }
  Exhibit.of(Kept(:unsigned(design)))
}

pub live model = @exhibit.model
pub live notebook = @exhibit.notebook
pub live par = @exhibit.architects_tea
pub live kept = @exhibit.kept

pub var bench = Bench(Ramp.straight())
pub var round = Round()
pub var shows_answer = false

// The model that the round was begun on.
var course: Model? = none

// The strip as this tab last read or saved it. Another tab may have saved a newer one since.
var known_draft = @bench.ramp

// The surprise is kept until the player has had a try of their own.
pub live may_see_answer = @par is not none and not @threads.is_empty()

pub live threads = threads_in(@notebook, @model)
pub live planks = @model.planks(@bench.ramp)
pub live ride = Ride.down(@model, @bench.ramp)
pub live friend = Ride.of_friend(@model)

// The run that's shown and scored is always that of the strip on the bench, which nobody is
// holding.
tested claim if @round.run() is some(shown) { shown == Run.of(@model, @ride, shown.release) }
tested claim @round.stage == :bending or @course == @model
tested claim @round.stage == :bending or not @bench.is_dragging()

// The best score is the tea of the run that the starred thread shows.
tested claim if @notebook.best() is some(best) {
  @threads.any(it => it.ramp == best.ramp and it.run.tea() == @notebook.best_tea())
}

// On the model that's shown, the architect's line earns just the score that sets the marks.
tested claim if @kept?.signed() is some(signed) {
  Run.of(@model, Ride.down(@model, @model.answer), signed.signing.release).tea() == @par
}

// The run that this ramp would give with perfect timing.
pub live forecast = Run.of(@model, @ride, level_release(@model, @ride) else likely_release())

// A ramp that doesn't finish has no perfect release, so the architect's stands in for it.
fn likely_release() -> Ticks {
  if @ride.mishap is none { 0 } else { @par else 0 }
}

task open_last_model { show(saves.last_place()) }

pub fn open(chosen: Place) {
  if chosen == @place { return }
  drop()
  show(chosen)
  saves.set_last_place(chosen)
}

fn show(chosen: Place) {
  back_to_roof()
  building.put_away()
  @sketch = none
  @place = chosen
  @shows_answer = false
  @bench = Bench(@notebook.draft)
  @known_draft = @bench.ramp
}

// The model that's on show may have been changed, signed or deleted, here or in another tab.
pub fn catch_up() {
  if @as_saved is none { show(:shelf(0)) }
  building.follow(@as_saved?.kept?.unsigned())
  @sketch = building.sketch
  if @course != @model { back_to_roof() }
}

pub fn redesign(design: Design) {
  :workshop(number) = @place else return
  if @as_saved?.kept?.design() != design { saves.redesign(number, design) }
  catch_up()
}

pub fn open_copy_of(design: Design) fails Full { open(saves.add_copy_of(design)) }
pub fn open_received(signed: Signed) fails Full { open(saves.receive(signed)) }

pub fn sign(offered: Ticks?) {
  :workshop(number) = @place else return
  if @round.is_under_way() { return }
  drop()
  saves.sign(number, offered)
  catch_up()
}

pub fn delete(number: Int) {
  saves.delete(number)
  catch_up()
}

task keep_time {
  run while @round.stage != :bending

  var last_frame = (await Window.next_frame()).floor()
  loop {
    now = (await Window.next_frame()).floor()
    elapsed = u16((now - last_frame).to_int_clamped(0, longest_frame))
    last_frame = now
    if @round.advance(elapsed, @friend.ticks()) is some(ended) { record(ended) }
  }
}

fn record(ended: Run) {
  sound.announce(ended.verdict)
  saves.record(@place, @bench.ramp, ended)
}

fn save_draft() {
  if @bench.ramp == @known_draft { return }
  @known_draft = @bench.ramp
  saves.bend(@place, @bench.ramp)
}

// The one button: it sends her off, and then lets go.
pub fn go() {
  match @round.stage {
    :sipping => {
      @round.let_go(@model, @ride)
      sound.clink()
    }
    :riding(_) => {}
    else => {
      drop()
      building.stop()
      @round = Round.pushed_off()
      @course = @model
      sound.push_off()
    }
  }
}

pub fn back_to_roof() { @round = Round() }

// The ramp can't change under a sledge, so working on it brings both back to the roof.
pub fn grab(point: Vector, reach: F64) {
  if not @round.is_under_way() and @bench.grab(@model, point, reach) { back_to_roof() }
}

// What's being dragged is the strip or else, while building, a part of the model.
pub fn is_dragging() -> Bool { @bench.is_dragging() or @sketch is not none }

pub fn drag(point: Vector) {
  building.drag(point)
  @bench.drag(@model, point)
}

pub fn cancel_drag() {
  building.cancel_drag()
  @bench.cancel()
}

pub fn drop() {
  building.drop()
  @bench.drop()
  save_draft()
}

pub fn apply(tool: Tool) {
  if @round.is_under_way() { return }
  back_to_roof()
  @bench.apply(@model, tool)
  save_draft()
}

pub fn toggle_answer() {
  if @round.is_under_way() or not @may_see_answer { return }
  back_to_roof()
  @shows_answer = not @shows_answer
}
