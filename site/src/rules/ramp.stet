// A ramp is what the player decides: how the strip is aimed, and where it's pinned. It's all whole
// numbers, so a ramp that's saved and read back is exactly the same ramp.
import json { Json }

pub const max_pins = 6

// Pins are placed in decimeters, across from the edge of the roof and up from the baseboard.
pub const pin_spacing = 20
pub const leftmost = 20
pub const rightmost = 980
pub const lowest = 10
pub const highest = 540

// Degrees below level.
pub type Aim = Int where 5 <= it <= 90

pub data Pin { x: Int, y: Int } where leftmost <= x <= rightmost and lowest <= y <= highest
pub Pin is Json

// With no aim, the strip swings freely at the roof, and points wherever its pins lead it.
pub type Ramp { pub readonly aim: Aim? = none, pub readonly pins: List<Pin> = [] }
  claim @pins.size <= max_pins
  // The pins run from left to right with room between them, so the strip never has to double back.
  claim every i in 1..@pins.size { @pins[i - 1].x + pin_spacing <= @pins[i].x }

pub Ramp is Json

// The closest place on the board to a point that may be off it.
pub fn Pin.nearest(x: Int, y: Int) -> Pin {
  Pin { x: x.clamp(leftmost, rightmost), y: y.clamp(lowest, highest) }
}

pub fn Ramp.straight() -> Ramp { Ramp {} }

// For ramps that are written in the source, where a pin that doesn't fit is a bug.
pub fn Ramp.through(aim: Aim?, places: [(Int, Int)]) -> Ramp {
  var ramp = Ramp { aim }
  for (x, y) in places {
    if ramp.add_pin(Pin { x, y }) is none { panic("there's no room for that pin") }
  }

  ramp
}

pub fn Ramp.set_aim(edit self, aim: Aim?) {
  claim @aim == aim and @pins == old @pins

  @aim = aim
}

// Returns the new pin's index, or none if the pins have run out or another is too close.
pub fn Ramp.add_pin(edit self, pin: Pin) -> Int? {
  spec has_room = every other in old @pins { (other.x - pin.x).abs() >= pin_spacing }
  claim (result is not none) == (old @pins.size < max_pins and has_room)
  claim if result is some(at) { @pins == (old @pins)[..at] + [pin] + (old @pins)[at..] }
  claim if result is none { identical(self, old self) }

  if @pins.size == max_pins { return none }
  if @pins.any(other => (other.x - pin.x).abs() < pin_spacing) { return none }
  index = @pins.find_where(other => other.x > pin.x) else @pins.size
  @pins.insert(index, pin)
  index
}

// The pin stops short of its neighbors.
pub fn Ramp.move_pin(edit self, index: Int, to: Pin) {
  require 0 <= index < @pins.size
  claim @pins.size == old @pins.size and @pins[index].y == to.y
  claim every i in 0..@pins.size { i == index or @pins[i] == (old @pins)[i] }

  low = if index > 0 { @pins[index - 1].x + pin_spacing } else { leftmost }
  high = if index + 1 < @pins.size { @pins[index + 1].x - pin_spacing } else { rightmost }
  @pins[index] = Pin { x: to.x.clamp(low, high), y: to.y }
}

pub fn Ramp.remove_pin(edit self, index: Int) {
  require 0 <= index < @pins.size
  claim @pins == (old @pins)[..index] + (old @pins)[index + 1..]

  _ = @pins.remove(index)
}
