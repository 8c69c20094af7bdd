// One try, from the friend's push to the verdict. The run is settled at the moment of letting go,
// and the clock only decides how much of it has been shown.
import ./model { Model }
import ./ride { Ride }
import ./run { Run }
import ./ticks { Ticks, longest }

// The friend waits at the finish for this many ticks before the try is called off.
const patience = 100

pub type Phase = bending | sipping | riding(Run) | finished(Run) | never_left

// The milliseconds count from the friend's push.
pub type Round { pub readonly phase: Phase = :bending, pub readonly milliseconds: Size = 0 }

pub fn Round.new() -> Round { Round {} }

pub fn Round.pushed_off() -> Round {
  claim result.phase == :sipping and result.milliseconds == 0

  Round { phase: :sipping }
}

pub fn Round.clock(self) -> Size { @milliseconds / 10 }
pub fn Round.is_under_way(self) -> Bool { @phase is :sipping | :riding(_) }
pub fn Round.has_met(self) -> Bool { @phase is :finished(ended) and ended.verdict == :together }

pub fn Round.run(self) -> Run? {
  match @phase {
    :riding(settled) | :finished(settled) => settled
    else => none
  }
}

// How long the player has lingered so far.
pub fn Round.lingered(self) -> Ticks { @run()?.release else min(@clock(), longest) }

pub fn Round.let_go(edit self, model: Model, ride: Ride) {
  // Letting go twice, or before she has left, does nothing.
  claim if old @phase != :sipping { identical(self, old self) }
  claim if old @phase == :sipping { @run() == Run.of(model, ride, old @lingered()) }

  // Nor does it skip any of the ride.
  claim @milliseconds == old @milliseconds
  claim if old @phase == :sipping { @phase is :riding(_) }

  // The release is the time that has gone by since her push, in whole hundredths of a second.
  claim if old @phase == :sipping and old @milliseconds <= 30000 {
    @run()?.release == old @milliseconds / 10
  }

  if @phase == :sipping { @phase = :riding(Run.of(model, ride, @lingered())) }
}

// Returns the run on the one call in which it ends.
pub fn Round.advance(edit self, milliseconds: u16, friend_ticks: Ticks) -> Run? {
  // However the frames fall, they can't change the run.
  claim @run() == old @run()
  claim (result is not none) == (old @phase is :riding(_) and @phase is :finished(_))
  claim result is none or result == @run()
  claim if old @phase is :finished(_) { @phase == old @phase }

  // Nor do they lose or add any time, so a second of tea is the same at any frame rate.
  claim @milliseconds == old @milliseconds + if old @phase == :bending { 0 } else { milliseconds }

  // A run ends just when its time has come, and a try isn't called off while a meeting can be made.
  claim if old @phase is :riding(settled) {
    (result is not none) == (@milliseconds >= 10 * (settled.release + settled.ticks))
  }

  claim if old @phase == :sipping and @milliseconds / 10 <= friend_ticks + 20 { @phase == :sipping }

  if @phase == :bending { return none }
  @milliseconds += milliseconds
  match @phase {
    :sipping if @clock() > friend_ticks + patience => @phase = :never_left
    :riding(settled) if @clock() >= settled.release + settled.ticks => {
      @phase = :finished(settled)
      return settled
    }
    else => {}
  }

  none
}
