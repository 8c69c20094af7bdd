// What's kept about one model. A run can be worked out again from its ramp and its release, but its
// tea is kept too, so that the shelf needn't ride every model to count its cups.
import json { Json }

import ./model { Model }
import ./palette { Color, Palette }
import ./ramp { Ramp }
import ./ride { Ride }
import ./run { Run }
import ./ticks { Ticks }

part old_saves

const max_recent = 4

// The number belongs to the ramp, and stays the same when that's ridden again.
pub data Attempt { number: Size, ramp: Ramp, release: Ticks, tea: Ticks? = none }
pub Attempt is Json

fn Attempt.scored_on(self, model: Model) -> Attempt {
  Attempt { ..copy self, tea: Run.of(model, Ride.down(model, @ramp), @release).tea() }
}

pub type Notebook {
  pub draft: Ramp = Ramp.straight(),
  pub readonly recent: List<Attempt> = [],
  // The best as the last ride left it. A change to the model may have moved the star since.
  ridden_best: Attempt? = none,
  // The latest best that lost its star to a change before the last ride. It may not be among the
  // recent, and may have won the star back.
  reserve: Attempt? = none,
  // An old save's best that lost its star on opening. It may not be among the recent.
  former_best: Attempt? = none,
  palette: Palette = Palette(),
}
  claim @recent.size <= max_recent
  // allow(slow-guard): there are at most four.
  claim every i, attempt in @recent {
    every j in 0..i { @recent[j].ramp != attempt.ramp }
  }

pub Notebook is Json { ridden_best as "best", reserve as "displaced_best" }

pub fn Notebook.new() -> Notebook { Notebook {} }

// The starred run, which is the meeting with the most tea.
pub fn Notebook.best(self) -> Attempt? {
  // On a tie, it stays with the run that had it after the last ride.
  claim if @ridden_best?.tea is not none and @ridden_best?.tea == result?.tea {
    result == @ridden_best
  }

  claim if result is some(best) { @has(best) and best.tea is not none }
  claim every it: Attempt {
    if @has(it) { (it.tea else -1) <= (result?.tea else -1) }
  }

  meetings = (@past_bests() + @recent).filter(it => it.tea is not none)
  meetings.max_by(it => it.tea else -1)
}

pub fn Notebook.best_tea(self) -> Ticks? { @best()?.tea }

fn Notebook.past_bests(self) -> List<Attempt> {
  [@ridden_best, @reserve, @former_best].filter_map(it => it)
}

fn Notebook.is_recent(self, ramp: Ramp) -> Bool { @recent.any(it => it.ramp == ramp) }

spec fn Notebook.has(self, attempt: Attempt) -> Bool {
  @recent.has(attempt) or @ridden_best == attempt or @reserve == attempt or @former_best == attempt
}

// The latest run that had the star after a ride, and then lost it to a change.
spec fn Notebook.latest_displaced(self) -> Attempt? {
  if @ridden_best is none or @ridden_best == @best() { @reserve } else { @ridden_best }
}

// Every tea that's written down is what its ramp and release earn on this model.
pub spec fn Notebook.is_scored_on(self, model: Model) -> Bool {
  every attempt: Attempt {
    if @has(attempt) {
      attempt.tea == Run.of(model, Ride.down(model, attempt.ramp), attempt.release).tea()
    }
  }
}

// Every ride on a ramp has that ramp's number.
pub spec fn Notebook.is_numbered_by_ramp(self) -> Bool {
  every one: Attempt {
    every other: Attempt {
      if @has(one) and @has(other) and one.ramp == other.ramp { one.number == other.number }
    }
  }
}

// It has just the other's threads, with the same ramps, colors and numbers.
pub spec fn Notebook.has_threads_of(self, other: Notebook) -> Bool {
  (every it in @attempts() { other.attempts().any(was => was.ramp == it.ramp) })
    and every was in other.attempts() {
      @palette.color_of(was.ramp) == other.palette.color_of(was.ramp) and any it in @attempts() {
        it.ramp == was.ramp and if other.is_numbered_by_ramp() { it.number == was.number }
      }
    }
}

// One attempt for each ramp, oldest first. The best one's ramp is there however old it is.
pub fn Notebook.attempts(self) -> List<Attempt> {
  claim result.all_distinct(it => it.ramp)
  claim every attempt in result { @has(attempt) }

  // The best ramp shows the run that earned the score, and no other.
  claim if @best() is some(best) {
    result.has(best) and every attempt in result { attempt.ramp != best.ramp or attempt == best }
  }

  // The other ramps show their latest.
  claim every attempt in @recent { attempt.ramp == @best()?.ramp or result.has(attempt) }

  // Every ride that's kept has its ramp listed.
  claim every kept: Attempt {
    if @has(kept) { result.any(it => it.ramp == kept.ramp) }
  }

  kept = @one_for_each_ramp()
  best = @best() else return kept
  kept.map(it => if it.ramp == best.ramp { best } else { it })
}

fn Notebook.one_for_each_ramp(self) -> List<Attempt> {
  claim result.all_distinct(it => it.ramp)
  claim every attempt in result { @has(attempt) }
  claim every attempt in @recent { result.has(attempt) }
  claim every older in @past_bests() { result.any(it => it.ramp == older.ramp) }

  var kept = copy @recent
  for older in @past_bests() {
    if not kept.any(it => it.ramp == older.ramp) { kept.insert(0, older) }
  }

  kept
}

pub fn Notebook.color_of(self, ramp: Ramp) -> Color {
  @palette.color_of(ramp) else panic("that ramp has no thread")
}

// Runs every ride again, on a model that has changed. Only the teas are written afresh.
pub fn Notebook.scored_on(self, model: Model) -> Notebook {
  claim result.is_scored_on(model)
  claim result.has_threads_of(self) and result.draft == @draft
  claim if @is_numbered_by_ramp() { result.is_numbered_by_ramp() }

  scored = Notebook {
    ..copy self,
    recent: @recent.map(it => it.scored_on(model)),
    ridden_best: @ridden_best?.scored_on(model),
    reserve: @reserve?.scored_on(model),
    former_best: @former_best?.scored_on(model),
  }

  prove every it: Attempt {
    if scored.has(it) {
      any was: Attempt {
        @has(was) and was.ramp == it.ramp and was.number == it.number
      }
    }
  }

  scored
}

// No change costs a run, since changing the model back brings back every score and the star.
pub proof fn changing_back_restores(notebook: Notebook, model: Model, changed: Model) {
  require notebook.is_scored_on(model)
  claim if notebook.scored_on(changed) returns away and away.scored_on(model) returns back {
    back == notebook
  }
}

// Whatever has been ridden since, the best on any model is at least what the reserve earns there.
pub proof fn the_reserve_counts(notebook: Notebook, model: Model) {
  claim if notebook.latest_displaced() is some(held) and notebook.scored_on(model) returns back {
    (back.best_tea() else -1) >= (held.scored_on(model).tea else -1)
  }
}

// A signed model can't be changed back, so it has no use for a reserve.
pub fn Notebook.record(edit self, ramp: Ramp, run: Run, is_signed: Bool = false) {
  spec is_record = run.tea() is some(tea) and tea > (old @best_tea() else -1)
  claim if is_record { @best_tea() == run.tea() }
  claim if is_record { @best()?.ramp == ramp and @best()?.release == run.release }
  claim if not is_record { @best() == old @best() }

  // No try, however bad, costs the player their score.
  claim if old @best_tea() is some(before) { @best_tea() is some(after) and after >= before }

  // The try is kept as it was made, and the strip on the bench is left alone.
  claim @recent.last() is some(latest) and latest.ramp == ramp and latest.release == run.release
  claim @draft == old @draft

  // Until it's signed, no ride costs the player the latest best that lost its star to a change.
  claim if not is_signed and (old self).latest_displaced() is some(held) {
    @latest_displaced() == held and @attempts().any(it => it.ramp == held.ramp)
  }

  // Nothing else is held in reserve, so a best isn't held for being beaten by a ride.
  claim if is_signed or (old self).latest_displaced() is none { @latest_displaced() is none }

  claim if (old self).is_numbered_by_ramp() { @is_numbered_by_ramp() }

  // Nothing else is written down.
  claim every it: Attempt {
    if @has(it) and not (old self).has(it) {
      it.ramp == ramp and it.release == run.release and it.tea == run.tea()
    }
  }

  // The only other recent ramp that can be lost is the oldest of four, to make room for a new one.
  spec needs_room = old @recent.size == 4 and every other in old @recent { other.ramp != ramp }
  claim every i, other in old @recent {
    other.ramp == ramp or @recent.has(other) or (i == 0 and needs_room)
  }

  // A thread keeps its color for as long as it's on show.
  claim every shown in @attempts() {
    if (old @palette).color_of(shown.ramp) is some(color) { @palette.color_of(shown.ramp) == color }
  }

  attempt = Attempt { number: @number_for(ramp), ramp, release: run.release, tea: run.tea() }
  best = @best()
  if @ridden_best is not none and @ridden_best != best { @reserve = @ridden_best }
  if is_signed { @reserve = none }
  @ridden_best = if (run.tea() else -1) > (best?.tea else -1) { attempt } else { best }

  // A former best is older than any recent ramp, so it's the first to make way for another.
  if not @is_recent(ramp) { @former_best = none }

  // Practicing the timing on one ramp mustn't crowd out the others.
  @recent.retain(it => it.ramp != ramp)
  if @recent.size == max_recent { _ = @recent.remove(0) }
  @recent.push(attempt)
  @palette.share_out(@attempts())
}

fn Notebook.number_for(self, ramp: Ramp) -> Size {
  claim every it: Attempt {
    if @is_numbered_by_ramp() and @has(it) and it.ramp == ramp { result == it.number }
  }

  if @attempts().first_where(it => it.ramp == ramp) is some(same) { return same.number }
  (@attempts().map(it => it.number).max() else 0) + 1
}
