// The drawing board: a design, the part that's being worked on, and what can be undone.
import extra/undo

import ./design { Design, Title }
import ./grips { Grip }
import ./model { Material }
import ./plan { Kind, Part, Side, halves_in }
import ./vector { Vector }

// A drag is measured from where it began, so a part that has stopped at a limit comes back with the
// pointer. Nothing moves until the slack is taken up, so that a shaky tap doesn't change the
// model.
data Drag { before: Design, side: Side, from: Vector, slack: F64 }

pub type Drafting {
  pub readonly design: Design,
  pub readonly chosen: Part = :roof,
  drag: Drag? = none,
  history: undo.History<Design> = undo.History<Design>.new(),
}

pub fn Drafting.new(design: Design) -> Drafting { Drafting { design } }

pub fn Drafting.can_undo(self) -> Bool { @history.can_undo() }
pub fn Drafting.is_dragging(self) -> Bool { @drag is not none }

// The design without any drag that's still going on.
pub fn Drafting.settled(self) -> Design { @drag?.before else @design }

pub fn Drafting.grab(edit self, grip: Grip, point: Vector, slack: F64) {
  @drop()
  @chosen = grip.part
  @drag = Drag { before: @design, side: grip.side, from: point, slack }
}

pub fn Drafting.drag_to(edit self, point: Vector) {
  claim @settled() == old @settled()

  drag = @drag else return
  moved = point - drag.from
  if moved.length() < drag.slack { return }
  @design = drag.before
  @design.plan.shift(@chosen, drag.side, halves_in(moved.x), halves_in(moved.y))
  @drag = Drag { ..drag, slack: 0.0 }
}

// Ends a drag, which makes one step to undo.
pub fn Drafting.drop(edit self) {
  if @drag.take() is some(drag) { @remember(drag.before) }
}

// Ends a drag as if it had never begun.
pub fn Drafting.cancel(edit self) {
  if @drag.take() is some(drag) { @design = drag.before }
}

// What the fields, the buttons and the keys can do. A shift is in half meters.
pub type Change =
  | choose(Part)
  | choose_next
  | add(Kind)
  | remove
  | shift(side: Side, across: Int, up: Int)
  | material(Material)
  | turning(speed: Int, is_clockwise: Bool)
  | retitle(Title)
  | undo
  | redo

pub fn Drafting.apply(edit self, change: Change) {
  @drop()
  before = copy @design
  match change {
    :choose(part) => @chosen = part
    :choose_next => @choose_next()
    :add(kind) => if @design.plan.add(kind) is some(part) { @chosen = part }
    :remove => @design.plan.remove(@chosen)
    :shift(side, across, up) => @design.plan.shift(@chosen, side, across, up)
    :material(material) => if @chosen is :wall(i) { @design.plan.set_material(i, material) }
    :turning(speed, is_clockwise) => if @chosen is :door(i) {
      @design.plan.set_turning(i, speed, is_clockwise)
    }
    :retitle(title) => @design.title = title
    :undo => @history.undo(edit @design)
    :redo => @history.redo(edit @design)
  }

  // Once a piece has gone, a second press mustn't take the next one too.
  if change == :remove or not @design.plan.parts().has(@chosen) { @chosen = :roof }
  if change is not (:undo | :redo) { @remember(before) }
}

fn Drafting.remember(edit self, before: Design) {
  if before != @design { @history.record(before) }
}

fn Drafting.choose_next(edit self) {
  parts = @design.plan.parts()
  position = parts.find(@chosen) else panic("the chosen part has gone")
  @chosen = parts[(position + 1) % parts.size]
}
