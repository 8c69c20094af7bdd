// Mending a save from when lateness earned tea. Only the eight on the shelf are that old. If its
// best loses the star by today's rule, that keeps its thread for a while, as `best_by_old_rule`.
part of notebook

// An old save has no colors and no tea, and its best is from when lateness counted.
pub fn Notebook.bring_up_to_date(edit self, model: Model) {
  claim @draft == old @draft
  claim if old @best_at_last_ride?.tea is not none {
    @best() == old @best() and @recent == old @recent
  }

  if @best_at_last_ride is some(best) and best.tea is none {
    @score_again(model, best.scored_on(model))
  }

  @palette.share_out(@attempts())
}

fn Notebook.score_again(edit self, model: Model, old_best: Attempt) {
  // Every ride is still there.
  claim @recent == (old @recent).map(it => it.scored_on(model))
  claim @best_at_last_ride == old_best or @best_by_old_rule == old_best

  // The best is whichever of them has the most tea, and on a tie the old best stays.
  claim if @best_at_last_ride is some(best) { best == old_best or @recent.has(best) }
  claim every attempt in @recent { (attempt.tea else -1) <= (@best_at_last_ride?.tea else -1) }
  claim if old_best.tea is some(tea) {
    @best_at_last_ride == old_best or (@best_at_last_ride?.tea else -1) > tea
  }

  scored = @recent.map(it => it.scored_on(model))
  meetings = ([old_best] + scored).filter(it => it.tea is not none)
  @best_at_last_ride = meetings.max_by(it => it.tea else -1)
  if @best_at_last_ride != old_best { @best_by_old_rule = old_best }
  @recent = scored
}

// That best is older than any recent ramp, so it's the first to make way for another.
fn Notebook.retire_old_best_for(edit self, ramp: Ramp) {
  if @recent.all(it => it.ramp != ramp) { @best_by_old_rule = none }
}
