// Building an unsigned model. Each step is taken on the drawing board, and then saved.
import ./rules/design { Design }
import ./rules/drafting { Change, Drafting }
import ./rules/grips { Grip }
import ./rules/vector { Vector }
import ./saves

// The number is the model's in the workshop.
data Job { number: Int, drafting: Drafting }

// This is kept while the model is ridden, so that Undo still works afterward.
var job: Job? = none
var is_on = false

// This is none unless the player is building.
pub live board: Drafting? = if @is_on { @job?.drafting } else { none }

// The design while a drag has it changed. It's on show, but isn't saved until the drag ends.
pub live sketch: Design? = if @board is some(it) and it.design != it.settled() {
  it.design
} else {
  none
}

pub fn is_dragging() -> Bool { @board is some(it) and it.is_dragging() }

pub fn start(number: Int) {
  design = design_as_saved(number) else return
  if @job is none { @job = Job { number, drafting: Drafting(design) } }
  @is_on = true
}

pub fn stop() {
  drop()
  @is_on = false
}

pub fn put_away() {
  @is_on = false
  @job = none
}

pub fn apply(change: Change) { work(it => it.apply(change)) }
pub fn grab(grip: Grip, point: Vector, slack: F64) { work(it => it.grab(grip, point, slack)) }
pub fn drag(point: Vector) { work(it => it.drag_to(point)) }
pub fn drop() { work(it => it.drop()) }
pub fn cancel_drag() { work(it => it.cancel()) }

fn work(step: fn(edit Drafting)) {
  if not @is_on { return }
  if edit @job is some(job) { step(edit job.drafting) }
  if @job is some(job) { save(job.number, job.drafting.settled()) }
}

fn save(number: Int, design: Design) {
  if design_as_saved(number) == design { return }
  saves.redesign(number, design)

  // That may have turned up another tab's change, and saved this one over it.
  follow_save()
}

// If another tab has changed the design, Undo mustn't erase that. Once it's signed or deleted,
// there's nothing to build.
pub fn follow_save() {
  Job { number, drafting } = @job else return
  design = design_as_saved(number) else return put_away()
  if drafting.settled() != design { @job = Job { number, drafting: Drafting(design) } }
}

fn design_as_saved(number: Int) -> Design? { saves.kept_models.get(number)?.unsigned() }
