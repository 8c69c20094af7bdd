// The round and its clock. A run is recorded as it ends.
import ./bending
import ./rules/model { Model }
import ./rules/round { Round }
import ./rules/run { Run }
import ./saves
import ./showing
import ./sound

// A hidden tab gets no frames, so a long gap counts as a short one, and the round waits.
const longest_frame = 250

pub var round = Round()

// The model that the round was begun on.
pub var course: Model? = none

pub fn push_off() {
  @round = Round.pushed_off()
  @course = showing.model
  sound.push_off()
}

pub fn let_go() {
  @round.let_go(showing.model, bending.ride)
  sound.clink()
}

pub fn back_to_roof() { @round = Round() }

task keep_time {
  run while @round.phase != :bending

  var last_frame = (await Window.next_frame()).floor()
  loop {
    now = (await Window.next_frame()).floor()
    elapsed = u16((now - last_frame).to_int_clamped(0, longest_frame))
    last_frame = now
    if @round.advance(elapsed, showing.friend.ticks()) is some(ended) { record(ended) }
  }
}

fn record(ended: Run) {
  sound.announce(ended.verdict)
  saves.record(showing.place, bending.bench.ramp, ended)
}
