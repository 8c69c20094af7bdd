// The drawing board: a design, the part that's being worked on, and what can be undone.
import extra/undo

import ./design { Design, Title }
import ./model { Material }
import ./plan { Kind, Part, Side }

pub type Drafting {
  pub readonly design: Design,
  pub readonly chosen: Part = :roof,
  history: undo.History<Design> = undo.History<Design>.new(),
}

pub fn Drafting.new(design: Design) -> Drafting { Drafting { design } }

pub fn Drafting.can_undo(self) -> Bool { @history.can_undo() }

// What the fields, the buttons and the keys can do. A shift is in half meters.
pub type Change =
  | choose(Part)
  | choose_next
  | add(Kind)
  | remove
  | shift(side: Side, across: Int, up: Int)
  | material(Material)
  | turning(speed: Int, is_clockwise: Bool)
  | retitle(Title)
  | undo
  | redo

pub fn Drafting.apply(edit self, change: Change) {
  before = copy @design
  match change {
    :choose(part) => @chosen = part
    :choose_next => @choose_next()
    :add(kind) => if @design.plan.add(kind) is some(part) { @chosen = part }
    :remove => @design.plan.remove(@chosen)
    :shift(side, across, up) => @design.plan.shift(@chosen, side, across, up)
    :material(material) => if @chosen is :wall(i) { @design.plan.set_material(i, material) }
    :turning(speed, is_clockwise) => if @chosen is :door(i) {
      @design.plan.set_turning(i, speed, is_clockwise)
    }
    :retitle(title) => @design.title = title
    :undo => @history.undo(edit @design)
    :redo => @history.redo(edit @design)
  }

  // Once a piece has gone, a second press mustn't take the next one too.
  if change == :remove or not @design.plan.parts().has(@chosen) { @chosen = :roof }
  if change is not (:undo | :redo) { @remember(before) }
}

fn Drafting.remember(edit self, before: Design) {
  if before != @design { @history.record(before) }
}

fn Drafting.choose_next(edit self) {
  parts = @design.plan.parts()
  position = parts.find(@chosen) else panic("the chosen part has gone")
  @chosen = parts[(position + 1) % parts.size]
}
