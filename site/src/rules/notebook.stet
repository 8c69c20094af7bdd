// What's kept about one model. A run can be worked out again from its ramp and its release, but its
// tea is kept too, so that the shelf needn't ride every model to count its cups.
import json { Json }

import ./model { Model }
import ./palette { Color, Palette }
import ./ramp { Ramp }
import ./ride { Ride }
import ./run { Run }
import ./ticks { Ticks }

part recording
part old_saves

const max_recent = 4

// The number belongs to the ramp, and stays the same when that's ridden again.
pub data Attempt { number: Size, ramp: Ramp, release: Ticks, tea: Ticks? = none }
pub Attempt is Json

fn Attempt.scored_on(self, model: Model) -> Attempt {
  Attempt { ..copy self, tea: Run.of(model, Ride.down(model, @ramp), @release).tea() }
}

// A run is kept because its ramp is one of the last four, or because it has had the star.
pub type Notebook {
  pub draft: Ramp = Ramp.straight(),
  // The latest ride on each of the last four ramps, oldest first.
  pub readonly recent: List<Attempt> = [],
  // This has the star, unless a change to the model has moved it since.
  best_at_last_ride: Attempt? = none,
  // If a change did move it, the next ride puts that run here, so that Undo can bring it back.
  reserve: Attempt? = none,
  // This is none except in an old save (see old_saves.stet).
  best_by_old_rule: Attempt? = none,
  palette: Palette = Palette(),
}
  claim @recent.size <= max_recent
  // allow(slow-guard): there are at most four.
  claim every i, attempt in @recent {
    every j in 0..i { @recent[j].ramp != attempt.ramp }
  }

// These are saved under the names that they first had, so that players' saves still open.
pub Notebook is Json {
  best_at_last_ride as "best", reserve as "displaced_best", best_by_old_rule as "former_best"
}

pub fn Notebook.new() -> Notebook { Notebook {} }

// The starred run, which is the meeting with the most tea.
pub fn Notebook.best(self) -> Attempt? {
  // On a tie, it stays with the run that had it after the last ride.
  claim if @best_at_last_ride?.tea is not none and @best_at_last_ride?.tea == result?.tea {
    result == @best_at_last_ride
  }

  claim if result is some(best) { @has(best) and best.tea is not none }
  claim every it: Attempt {
    if @has(it) { (it.tea else -1) <= (result?.tea else -1) }
  }

  meetings = (@past_bests() + @recent).filter(it => it.tea is not none)
  meetings.max_by(it => it.tea else -1)
}

pub fn Notebook.best_tea(self) -> Ticks? { @best()?.tea }

fn Notebook.past_bests(self) -> List<Attempt> {
  [@best_at_last_ride, @reserve, @best_by_old_rule].filter_map(it => it)
}

spec fn Notebook.has(self, attempt: Attempt) -> Bool {
  @recent.has(attempt)
    or @best_at_last_ride == attempt
    or @reserve == attempt
    or @best_by_old_rule == attempt
}

// The latest run that had the star after a ride, and then lost it to a change. If that was since
// the last ride, it isn't in `reserve` yet.
spec fn Notebook.due_in_reserve(self) -> Attempt? {
  if @best_at_last_ride is none or @best_at_last_ride == @best() {
    @reserve
  } else {
    @best_at_last_ride
  }
}

// Every tea that's written down is what its ramp and release earn on this model.
pub spec fn Notebook.is_scored_on(self, model: Model) -> Bool {
  every attempt: Attempt {
    if @has(attempt) {
      attempt.tea == Run.of(model, Ride.down(model, attempt.ramp), attempt.release).tea()
    }
  }
}

// Every ride on a ramp has that ramp's number.
pub spec fn Notebook.is_numbered_by_ramp(self) -> Bool {
  every one: Attempt {
    every other: Attempt {
      if @has(one) and @has(other) and one.ramp == other.ramp { one.number == other.number }
    }
  }
}

// It has just the other's threads, with the same ramps, colors and numbers.
pub spec fn Notebook.has_threads_of(self, other: Notebook) -> Bool {
  (every it in @attempts() { other.attempts().any(was => was.ramp == it.ramp) })
    and every was in other.attempts() {
      @palette.color_of(was.ramp) == other.palette.color_of(was.ramp) and any it in @attempts() {
        it.ramp == was.ramp and if other.is_numbered_by_ramp() { it.number == was.number }
      }
    }
}

// One attempt for each ramp, oldest first. The best one's ramp is there however old it is.
pub fn Notebook.attempts(self) -> List<Attempt> {
  claim result.all_distinct(it => it.ramp)
  claim every attempt in result { @has(attempt) }

  // The best ramp shows the run that earned the score, and no other.
  claim if @best() is some(best) {
    result.has(best) and every attempt in result { attempt.ramp != best.ramp or attempt == best }
  }

  // The other ramps show their latest.
  claim every attempt in @recent { attempt.ramp == @best()?.ramp or result.has(attempt) }

  // Every ride that's kept has its ramp listed.
  claim every kept: Attempt {
    if @has(kept) { result.any(it => it.ramp == kept.ramp) }
  }

  kept = @one_for_each_ramp()
  best = @best() else return kept
  kept.map(it => if it.ramp == best.ramp { best } else { it })
}

fn Notebook.one_for_each_ramp(self) -> List<Attempt> {
  claim result.all_distinct(it => it.ramp)
  claim every attempt in result { @has(attempt) }
  claim every attempt in @recent { result.has(attempt) }
  claim every older in @past_bests() { result.any(it => it.ramp == older.ramp) }

  var kept = copy @recent
  for older in @past_bests() {
    if not kept.any(it => it.ramp == older.ramp) { kept.insert(0, older) }
  }

  kept
}

pub fn Notebook.color_of(self, ramp: Ramp) -> Color {
  @palette.color_of(ramp) else panic("that ramp has no thread")
}

// Runs every ride again, on a model that has changed. Only the teas are written afresh.
pub fn Notebook.scored_on(self, model: Model) -> Notebook {
  claim result.is_scored_on(model)
  claim result.has_threads_of(self) and result.draft == @draft
  claim if @is_numbered_by_ramp() { result.is_numbered_by_ramp() }

  scored = Notebook {
    ..copy self,
    recent: @recent.map(it => it.scored_on(model)),
    best_at_last_ride: @best_at_last_ride?.scored_on(model),
    reserve: @reserve?.scored_on(model),
    best_by_old_rule: @best_by_old_rule?.scored_on(model),
  }

  prove every it: Attempt {
    if scored.has(it) {
      any was: Attempt {
        @has(was) and was.ramp == it.ramp and was.number == it.number
      }
    }
  }

  scored
}

// No change costs a run, since changing the model back brings back every score and the star.
pub proof fn changing_back_restores(notebook: Notebook, model: Model, changed: Model) {
  require notebook.is_scored_on(model)
  claim if notebook.scored_on(changed) returns away and away.scored_on(model) returns back {
    back == notebook
  }
}

// Whatever has been ridden since, the best on any model is at least what the reserve earns there.
pub proof fn the_reserve_counts(notebook: Notebook, model: Model) {
  claim if notebook.due_in_reserve() is some(held) and notebook.scored_on(model) returns back {
    (back.best_tea() else -1) >= (held.scored_on(model).tea else -1)
  }
}
