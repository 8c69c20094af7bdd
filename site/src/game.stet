// The state of play, and all that can be done to it.
import json
import storage

import ./rules/bench { Bench, Tool }
import ./rules/model { Model }
import ./rules/models
import ./rules/notebook { Notebook }
import ./rules/ride { Ride }
import ./rules/round { Round }
import ./rules/run { Run, architects_tea, level_release }
import ./rules/thread { threads_in }
import ./rules/ticks { Ticks }
import ./rules/vector { Vector }
import ./sound

// A hidden tab gets no frames, so a long gap counts as a short one, and the round waits.
const longest_frame = 250

// The architect's score on each model, which is worked out as the page is built.
pub const pars: List<Ticks> = models.all.map(architects_tea)

live notebooks = storage.slot("notebooks", Map<Text, Notebook>(), from_text: read_notebooks)
live last_opened = storage.slot("model", "")

pub var model_index = models.all.find_where(it => it.id == @last_opened.value) else 0
pub live model = models.all[@model_index]
pub live par = pars[@model_index]
pub live notebook = notebook_of(@model)

pub var bench = Bench(@model, @notebook.draft)
pub var round = Round()
pub var shows_answer = false

// The strip as this tab last read or saved it. Another tab may have saved a newer one since.
var known_draft = @bench.ramp

// The surprise is kept until the player has had a try of their own.
pub live may_see_answer = not @threads.is_empty()

pub live threads = threads_in(@notebook, @model)
pub live planks = @model.planks(@bench.ramp)
pub live ride = Ride.down(@model, @bench.ramp)
pub live friend = Ride.of_friend(@model)

// The run that's shown and scored is always that of the strip on the bench, which nobody is
// holding.
tested claim if @round.run() is some(shown) { shown == Run.of(@model, @ride, shown.release) }
tested claim @round.stage == :bending or not @bench.is_dragging()

// The best score is the tea of the run that the starred thread shows.
tested claim if @notebook.best is some(best) {
  @threads.any(it => it.ramp == best.ramp and it.run.tea() == @notebook.best_tea())
}

// The run that this ramp would give with perfect timing.
pub live forecast = Run.of(@model, @ride, level_release(@model, @ride) else likely_release())

// A ramp that doesn't finish has no perfect release, so the architect's stands in for it.
fn likely_release() -> Ticks {
  if @ride.mishap is none { 0 } else { @par }
}

fn read_notebooks(saved: Str) -> Map<Text, Notebook>? {
  var all = try json.try_decode<Map<Text, Notebook>>(saved)
  for which in models.all {
    if edit all.get(which.id) is some(found) { found.bring_up_to_date(which) }
  }

  all
}

pub fn notebook_of(which: Model) -> Notebook { @notebooks.value.get(which.id) else Notebook() }

pub fn open(index: Int) {
  if index == @model_index { return }
  drop()
  back_to_roof()
  @model_index = index
  @shows_answer = false
  @bench = Bench(@model, @notebook.draft)
  @known_draft = @bench.ramp
  @last_opened.set(@model.id)
}

task keep_time {
  run while @round.stage != :bending

  var last_frame = (await Window.next_frame()).floor()
  loop {
    now = (await Window.next_frame()).floor()
    elapsed = u16((now - last_frame).to_int_clamped(0, longest_frame))
    last_frame = now
    if @round.advance(elapsed, @friend.ticks()) is some(ended) { record(ended) }
  }
}

fn record(ended: Run) {
  sound.announce(ended.verdict)
  (id, ramp) = (@model.id, @bench.ramp)
  @notebooks.change(all => all.get_or_insert(id, Notebook()).record(ramp, ended))
}

fn save_draft() {
  (id, ramp) = (@model.id, @bench.ramp)
  if ramp == @known_draft { return }
  @known_draft = ramp
  @notebooks.change(all => all.get_or_insert(id, Notebook()).draft = ramp)
}

// The one button: it sends her off, and then lets go.
pub fn go() {
  match @round.stage {
    :sipping => {
      @round.let_go(@model, @ride)
      sound.clink()
    }
    :riding(_) => {}
    else => {
      drop()
      @round = Round.pushed_off()
      sound.push_off()
    }
  }
}

pub fn back_to_roof() { @round = Round() }

// The ramp can't change under a sledge, so working on it brings both back to the roof.
pub fn grab(point: Vector, reach: F64) {
  if not @round.is_under_way() and @bench.grab(point, reach) { back_to_roof() }
}

pub fn drag(point: Vector) { @bench.drag(point) }
pub fn cancel_drag() { @bench.cancel() }

pub fn drop() {
  @bench.drop()
  save_draft()
}

pub fn apply(tool: Tool) {
  if @round.is_under_way() { return }
  back_to_roof()
  @bench.apply(tool)
  save_draft()
}

pub fn toggle_answer() {
  if @round.is_under_way() or not @may_see_answer { return }
  back_to_roof()
  @shows_answer = not @shows_answer
}
