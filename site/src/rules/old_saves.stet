// Mending a save from when lateness earned tea. Only the eight on the shelf are that old.
part of notebook

// An old save has no colors and no tea, and its best is from when lateness counted.
pub fn Notebook.bring_up_to_date(edit self, model: Model) {
  claim @draft == old @draft
  claim if old @ridden_best?.tea is not none { @best() == old @best() and @recent == old @recent }

  if @ridden_best is some(best) and best.tea is none { @score_again(model, best.scored_on(model)) }
  @palette.share_out(@attempts())
}

fn Notebook.score_again(edit self, model: Model, old_best: Attempt) {
  // Every ride is still there.
  claim @recent == (old @recent).map(it => it.scored_on(model))
  claim @ridden_best == old_best or @former_best == old_best

  // The best is whichever of them has the most tea, and on a tie the old best stays.
  claim if @ridden_best is some(best) { best == old_best or @recent.has(best) }
  claim every attempt in @recent { (attempt.tea else -1) <= (@ridden_best?.tea else -1) }
  claim if old_best.tea is some(tea) {
    @ridden_best == old_best or (@ridden_best?.tea else -1) > tea
  }

  scored = @recent.map(it => it.scored_on(model))
  meetings = ([old_best] + scored).filter(it => it.tea is not none)
  @ridden_best = meetings.max_by(it => it.tea else -1)
  if @ridden_best != old_best { @former_best = old_best }
  @recent = scored
}
