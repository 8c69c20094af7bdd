// An architect's model, as a section through the player's lane.
import ./ramp { Ramp }
import ./strip { Plank, bend }
import ./ticks { seconds_in }
import ./vector { Vector }

// Every model is this many meters from the edge of the roof to the finish.
pub const span = 100.0

pub type Material = card | cork
pub data Block { left: F64, right: F64, bottom: F64 = 0.0, top: F64, material: Material = :card }

// The player's strip is sawn through over a gap, so the sledge has to jump it.
pub data Gap { left: F64, right: F64 }

// A revolving door has two leaves, in a line through its hub. It stands shut until the friend
// pushes off, and then turns counterclockwise, or clockwise if its rate is negative.
pub data Door { hub: Vector, radius: F64, degrees_a_second: F64 }

pub data Model {
  key id: Text,
  title: Text,
  brief: Text,
  roof: F64,
  terrace: F64,
  blocks: List<Block> = [],
  gaps: List<Gap> = [],
  doors: List<Door> = [],
  // The architect's own ramp, which shows that a meeting can be made, and sets the mark to aim for.
  answer: Ramp = Ramp.straight(),
  is_from_workshop: Bool = false,
}

pub fn Model.start(self) -> Vector { Vector(0.0, @roof) }
pub fn Model.finish(self) -> Vector { Vector(span, @terrace) }

// The buildings that the ride starts from and ends on.
pub fn Model.tower(self) -> Block { Block { left: -11.0, right: 0.0, top: @roof } }
pub fn Model.tea_house(self) -> Block { Block { left: span, right: span + 14.0, top: @terrace } }

pub fn Model.is_open_slope(self) -> Bool {
  @blocks.is_empty() and @gaps.is_empty() and @doors.is_empty()
}

// In the workshop, the architect's line is whichever ramp signed the model, even on an open slope.
pub fn Model.is_answered_by_cycloid(self) -> Bool { @is_open_slope() and not @is_from_workshop }

// The wood that's left of a ramp once the gaps have been sawn out.
pub fn Model.planks(self, ramp: Ramp) -> List<Plank> {
  // No wood is left over any gap, and each plank that's clear of them all is kept.
  claim every plank in result { is_clear_of(@gaps, plank) }
  claim every plank in bend(@start(), ramp, @finish()) {
    if is_clear_of(@gaps, plank) {
      any kept in result { identical(kept, plank) }
    }
  }

  var planks = bend(@start(), ramp, @finish())
  for gap in @gaps { planks = planks.filter_map(plank => gap.saw(plank)) }
  planks
}

spec fn is_clear_of(gaps: [Gap], plank: Plank) -> Bool {
  every gap in gaps { plank.to.x <= gap.left or gap.right <= plank.from.x }
}

// A gap is much wider than a plank, so no plank is left in two pieces.
fn Gap.saw(self, plank: Plank) -> Plank? {
  if plank.to.x <= @left or plank.from.x >= @right { return plank }
  if plank.from.x < @left {
    return unless_sliver(Plank { ..plank, to: plank.point_at(@left) })
  }

  if plank.to.x > @right {
    return unless_sliver(Plank { ..plank, from: plank.point_at(@right) })
  }

  none
}

// A piece this short is only a rounding error. It could point any way, and would kick the sledge as
// it left the bank.
fn unless_sliver(piece: Plank) -> Plank? {
  if piece.to.x - piece.from.x < 1e-9 { none } else { piece }
}

pub fn Block.distance_to(self, point: Vector) -> F64 {
  // The claims about walls rest on this one. It's Pythagoras, from the nearest side or corner.
  spec across = max(max(@left - point.x, point.x - @right), 0.0)
  spec up = max(max(@bottom - point.y, point.y - @top), 0.0)
  spec is_on_board = 0.0 <= @left <= @right <= 100.0 and 0.0 <= @bottom <= @top <= 100.0
  claim if is_on_board and point.x.abs() <= 500.0 and point.y.abs() <= 500.0 {
    result >= 0.0 and (result * result - (across * across + up * up)).abs() <= 1e-6
  }

  point.distance_to(Vector(point.x.clamp(@left, @right), point.y.clamp(@bottom, @top)))
}

// The way from the hub to the tip of a leaf, this many ticks after the friend pushed off.
pub fn Door.leaf(self, clock: Int) -> Vector {
  Vector.at_angle((90.0 + @degrees_a_second * seconds_in(clock)).to_radians()) * @radius
}

pub fn Door.distance_to(self, point: Vector, clock: Int) -> F64 {
  leaf = @leaf(clock)
  point.distance_to_segment(@hub - leaf, @hub + leaf)
}
