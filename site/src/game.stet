// The state of play, and all that can be done to it.
import ./rules/bench { Bench, Tool }
import ./rules/models
import ./rules/ramp { Ramp }
import ./rules/ride { Ride }
import ./rules/round { Round }
import ./rules/vector { Vector }

// A hidden tab gets no frames, so a long gap counts as a short one, and the round waits.
const longest_frame = 250

pub live model = models.all[0]
pub var bench = Bench(models.all[0], Ramp.straight())
pub var round = Round()

pub live planks = @model.planks(@bench.ramp)
pub live ride = Ride.down(@model, @bench.ramp)
pub live friend = Ride.of_friend(@model)

task keep_time {
  run while @round.stage != :bending

  var last_frame = (await Window.next_frame()).floor()
  loop {
    now = (await Window.next_frame()).floor()
    elapsed = u16((now - last_frame).to_int_clamped(0, longest_frame))
    last_frame = now
    _ = @round.advance(elapsed, @friend.ticks())
  }
}

// The one button: it sends her off, and then lets go.
pub fn go() {
  match @round.stage {
    :sipping => @round.let_go(@model, @ride)
    :riding(_) => {}
    else => {
      drop()
      @round = Round.pushed_off()
    }
  }
}

pub fn back_to_roof() { @round = Round() }

// The ramp can't change under a sledge, so working on it brings both back to the roof.
pub fn grab(point: Vector, reach: F64) {
  if not @round.is_under_way() and @bench.grab(point, reach) { back_to_roof() }
}

pub fn drag(point: Vector) { @bench.drag(point) }
pub fn drop() { @bench.drop() }
pub fn cancel_drag() { @bench.cancel() }

pub fn apply(tool: Tool) {
  if @round.is_under_way() { return }
  back_to_roof()
  @bench.apply(tool)
}
