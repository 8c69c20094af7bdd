// The strip on the model that's on show. It's saved whenever a drag or a tool has bent it.
import ./rules/bench { Bench, Tool }
import ./rules/ramp { Ramp }
import ./rules/ride { Ride }
import ./rules/run { Run, level_release }
import ./rules/ticks { Ticks }
import ./rules/vector { Vector }
import ./saves
import ./showing

pub var bench = Bench(Ramp.straight())

// The strip as this tab last read or saved it. Another tab may have saved a newer one since.
var known_draft = Ramp.straight()

pub live planks = showing.model.planks(@bench.ramp)
pub live ride = Ride.down(showing.model, @bench.ramp)

// The run that this ramp would give with perfect timing.
pub live forecast = Run.of(showing.model, @ride, likely_release())

// A ramp that doesn't finish has no perfect release, so the architect's stands in for it.
fn likely_release() -> Ticks {
  if @ride.mishap is not none { return showing.architects_tea else 0 }
  level_release(showing.model, @ride) else 0
}

pub fn load_draft() {
  @known_draft = showing.notebook.draft
  @bench = Bench(@known_draft)
}

fn save_draft() {
  if @bench.ramp == @known_draft { return }
  @known_draft = @bench.ramp
  saves.bend(showing.place, @bench.ramp)
}

// Returns false if there's nothing to take hold of.
pub fn grab(point: Vector, reach: F64) -> Bool { @bench.grab(showing.model, point, reach) }

pub fn drag(point: Vector) { @bench.drag_to(showing.model, point) }
pub fn cancel_drag() { @bench.cancel() }

pub fn drop() {
  @bench.drop()
  save_draft()
}

pub fn apply(tool: Tool) {
  @bench.apply(showing.model, tool)
  save_draft()
}
