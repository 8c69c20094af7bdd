// The path of an old attempt, with a bead for each half second after it was let go.
import ./model { Model }
import ./notebook { Attempt, Notebook }
import ./palette { Color }
import ./ramp { Ramp }
import ./ride { Ride }
import ./run { Run }
import ./ticks { Ticks }
import ./vector { Vector }

pub const ticks_per_bead = 50

// The path has a point for every tick.
pub data Thread { key number: Size, ramp: Ramp, color: Color, run: Run, path: List<Vector> }

pub fn Thread.of(model: Model, attempt: Attempt, color: Color) -> Thread {
  // A thread shows the very run that its ramp and release gave, and stops where that did.
  claim result.run == Run.of(model, Ride.down(model, attempt.ramp), attempt.release)
  claim result.path.size == result.run.ticks + 1
  claim every tick, point in result.path {
    identical(point, Ride.down(model, attempt.ramp).poses[tick].at)
  }

  // Pressing it bends the strip to the ramp that was ridden.
  claim result.ramp == attempt.ramp

  ride = Ride.down(model, attempt.ramp)
  run = Run.of(model, ride, attempt.release)
  path = ride.path()[..run.ticks + 1]
  Thread { number: attempt.number, ramp: attempt.ramp, color, run, path }
}

pub fn threads_in(notebook: Notebook, model: Model) -> List<Thread> {
  // Each attempt has a thread, and the starred one shows the run that earned the score.
  claim result.map(it => it.ramp) == notebook.attempts().map(it => it.ramp)
  claim if notebook.best() is some(best) {
    every thread in result {
      thread.ramp != best.ramp
        or thread.run == Run.of(model, Ride.down(model, best.ramp), best.release)
    }
  }

  // No two threads on show have the same color.
  claim result.all_distinct(it => it.color)

  notebook.attempts().map(it => Thread.of(model, it, notebook.color_of(it.ramp)))
}

// This is none if the sledge didn't get to the finish.
pub fn Thread.ride_time(self) -> Ticks? {
  if @run.verdict is :stopped(_) { none } else { @run.ticks }
}

pub fn beads_along(path: [Vector]) -> List<Vector> {
  List.filled_by((path.size - 1) / ticks_per_bead, i => path[(i + 1) * ticks_per_bead])
}

// The fastest thread before the latest one, which the latest is measured against.
pub fn rival_of(threads: [Thread]) -> Thread? {
  if threads.is_empty() { return none }
  finished = threads[..threads.size - 1].filter(it => it.ride_time() is not none)
  finished.min_by(it => it.run.ticks)
}
