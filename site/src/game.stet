// The state of play, and all that can be done to it.
import ./rules/bench { Bench, Tool }
import ./rules/models
import ./rules/ramp { Ramp }
import ./rules/vector { Vector }

pub live model = models.all[0]
pub var bench = Bench(models.all[0], Ramp.straight())

pub live planks = @model.planks(@bench.ramp)

pub fn grab(point: Vector, reach: F64) { _ = @bench.grab(point, reach) }
pub fn drag(point: Vector) { @bench.drag(point) }
pub fn drop() { @bench.drop() }
pub fn cancel_drag() { @bench.cancel() }
pub fn apply(tool: Tool) { @bench.apply(tool) }
