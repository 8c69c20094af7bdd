// One model in the workshop, with its own strip, threads and best.
import json { Json }

import ./design { Design, Signed, Signing, signing_tea }
import ./model { Model }
import ./notebook { Notebook }
import ./ramp { Ramp }
import ./ride { Ride }
import ./run { Run }
import ./ticks { Ticks }

pub type Work = unsigned(Design) | signed(Signed)
pub Work is Json

pub type Kept { pub readonly work: Work, pub readonly notebook: Notebook }
  claim every method {
    // A signed model never changes.
    (old @work is :unsigned(_) or @work == old @work)
      // Every thread and score belongs to the model as that now stands.
      and if (old self).is_truly_scored() { @is_truly_scored() }
  }
  claim every method {
    if (old @notebook).is_numbered_by_ramp() { @notebook.is_numbered_by_ramp() }
  }

pub Kept is Json

pub spec fn Kept.is_truly_scored(self) -> Bool { @notebook.is_scored_on(@design().plan.model()) }

pub fn Kept.new(take work: Work) -> Kept {
  claim result.work == work and result.is_truly_scored()
  claim result.notebook.draft == Ramp.straight() and result.notebook.attempts().is_empty()
  claim result.notebook.is_numbered_by_ramp()

  Kept { work, notebook: Notebook() }
}

pub fn Kept.design(self) -> Design {
  match @work {
    :unsigned(design) => design
    :signed(signed) => signed.signing.design
  }
}

pub fn Kept.model(self) -> Model {
  match @work {
    :unsigned(design) => design.model()
    :signed(signed) => signed.model()
  }
}

pub fn Kept.unsigned(self) -> Design? {
  if @work is :unsigned(design) { design } else { none }
}

pub fn Kept.signed(self) -> Signed? {
  if @work is :signed(signed) { signed } else { none }
}

pub fn Kept.architects_tea(self) -> Ticks? { @signed()?.architects_tea }

pub fn Kept.bend(edit self, ramp: Ramp) { @notebook.draft = ramp }

// Another tab may have changed the model under the sledge. Then the run counts only if the model
// still gives it.
pub fn Kept.record(edit self, ramp: Ramp, run: Run) {
  claim @work == old @work

  model = @design().plan.model()
  if run != Run.of(model, Ride.down(model, ramp), run.release) { return }
  match @work {
    :unsigned(_) => @notebook.record(ramp, run)
    :signed(_) => @notebook.record_and_end_reserve(ramp, run)
  }
}

pub fn Kept.redesign(edit self, design: Design) {
  claim if old @work is :unsigned(_) { @work == :unsigned(design) } else { self == old self }

  // No thread is added or removed, or has its number, color or ramp changed.
  claim @notebook.has_threads_of(old @notebook)

  // The rides are the same ones, run again.
  claim @design().plan == old @design().plan
    or @notebook == (old @notebook).scored_on(design.plan.model())

  // The strip stays as it was, and a new title changes no score.
  claim @notebook.draft == old @notebook.draft
  claim if @design().plan == old @design().plan { @notebook == old @notebook }

  :unsigned(before) = @work else return
  if design.plan != before.plan { @notebook = @notebook.scored_on(design.plan.model()) }
  @work = :unsigned(design)
}

pub fn Kept.can_be_signed(self) -> Bool {
  @work is :unsigned(_) and (@notebook.best_tea() else 0) >= signing_tea
}

// The model may have changed since the player was offered that tea.
pub fn Kept.sign(edit self, offered: Ticks?) {
  claim @notebook == old @notebook and @design() == old @design()

  // Nobody signs with a score that they weren't offered.
  claim @work == old @work or (offered is not none and @architects_tea() == offered)

  // It's signed just when the best is as offered and at least 0.50 s, with its own ramp and tea.
  claim if old @work is :unsigned(_) and (old self).is_truly_scored() {
    if (@notebook.best_tea() else 0) >= 50 and @notebook.best_tea() == offered {
      @architects_tea() == @notebook.best_tea() and @model().answer == @notebook.best()?.ramp
    } else {
      @work == old @work
    }
  }

  :unsigned(design) = @work else return
  best = @notebook.best() else return
  signing = Signing { design, ramp: best.ramp, release: best.release }
  if Signed.of(signing) is some(signed) and signed.architects_tea == offered {
    @work = :signed(signed)
  }
}
