// Writing a ride down in the notebook.
part of notebook

pub fn Notebook.record(edit self, ramp: Ramp, run: Run) {
  claim is_recorded(old self, self, ramp, run)

  // No ride costs the player the latest best that lost its star to a change.
  claim if (old self).due_in_reserve() is some(held) {
    @due_in_reserve() == held and @attempts().any(it => it.ramp == held.ramp)
  }

  // Nothing else is held in reserve, so a best isn't held for being beaten by a ride.
  claim if (old self).due_in_reserve() is none { @due_in_reserve() is none }

  @write_down(ramp, run, @best_lost_to_a_change() else @reserve)
}

// A signed model can't be changed back, so it has no use for a reserve.
pub fn Notebook.record_and_end_reserve(edit self, ramp: Ramp, run: Run) {
  claim is_recorded(old self, self, ramp, run)
  claim @due_in_reserve() is none

  @write_down(ramp, run, none)
}

fn Notebook.best_lost_to_a_change(self) -> Attempt? {
  if @best_at_last_ride == @best() { none } else { @best_at_last_ride }
}

// The number goes by the threads from before the ride, and the color by those that are left after.
fn Notebook.write_down(edit self, ramp: Ramp, run: Run, take reserve: Attempt?) {
  attempt = Attempt { number: @number_for(ramp), ramp, release: run.release, tea: run.tea() }
  @best_at_last_ride = @best_after(attempt)
  @reserve = reserve
  @retire_old_best_for(ramp)
  @add_to_recent(attempt)
  @palette.share_out(@attempts())
}

fn Notebook.number_for(self, ramp: Ramp) -> Size {
  claim every it: Attempt {
    if @is_numbered_by_ramp() and @has(it) and it.ramp == ramp { result == it.number }
  }

  if @attempts().first_where(it => it.ramp == ramp) is some(same) { return same.number }
  (@attempts().map(it => it.number).max() else 0) + 1
}

fn Notebook.best_after(self, attempt: Attempt) -> Attempt? {
  best = @best()
  if (attempt.tea else -1) > (best?.tea else -1) { attempt } else { best }
}

// Practicing the timing on one ramp mustn't crowd out the others.
fn Notebook.add_to_recent(edit self, take attempt: Attempt) {
  @recent.retain(it => it.ramp != attempt.ramp)
  if @recent.size == max_recent { _ = @recent.remove(0) }
  @recent.push(attempt)
}

// All that's true of recording a ride, whatever becomes of the reserve.
spec fn is_recorded(before: Notebook, after: Notebook, ramp: Ramp, run: Run) -> Bool {
  stars_only_more_tea(before, after, ramp, run)
    and adds_only_the_ride(before, after, ramp, run)
    and pushes_out_only_the_oldest(before, after, ramp)
    and keeps_numbers_and_colors(before, after)
    // No try, however bad, costs the player their score.
    and if before.best_tea() is some(was) { after.best_tea() is some(now) and now >= was }
}

spec fn stars_only_more_tea(before: Notebook, after: Notebook, ramp: Ramp, run: Run) -> Bool {
  if run.tea() is some(tea) and tea > (before.best_tea() else -1) {
    after.best_tea() == tea and after.best()?.ramp == ramp and after.best()?.release == run.release
  } else {
    after.best() == before.best()
  }
}

// The try is kept as it was made, nothing else is written down, and the strip is left alone.
spec fn adds_only_the_ride(before: Notebook, after: Notebook, ramp: Ramp, run: Run) -> Bool {
  (after.recent.last() is some(latest) and latest.ramp == ramp and latest.release == run.release)
    and after.draft == before.draft
    and every it: Attempt {
      if after.has(it) and not before.has(it) {
        it.ramp == ramp and it.release == run.release and it.tea == run.tea()
      }
    }
}

// The only other recent ramp that can be lost is the oldest of four, to make room for a new one.
spec fn pushes_out_only_the_oldest(before: Notebook, after: Notebook, ramp: Ramp) -> Bool {
  needs_room = before.recent.size == 4 and every other in before.recent { other.ramp != ramp }
  every i, other in before.recent {
    other.ramp == ramp or after.recent.has(other) or (i == 0 and needs_room)
  }
}

// A ramp has one number, and a thread keeps its color for as long as it's on show.
spec fn keeps_numbers_and_colors(before: Notebook, after: Notebook) -> Bool {
  (if before.is_numbered_by_ramp() { after.is_numbered_by_ramp() })
    and every shown in after.attempts() {
      if before.palette.color_of(shown.ramp) is some(color) {
        after.palette.color_of(shown.ramp) == color
      }
    }
}
