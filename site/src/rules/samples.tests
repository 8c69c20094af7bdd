// Helpers that the tests of the rules share.
import ./ramp { Aim, Pin, Ramp }

// Bytes spread generated pins evenly over the board.
pub data Bending { aim: Aim?, places: List<(u8, u8)> }

pub fn Bending.ramp(self) -> Ramp {
  var bent = Ramp.through(@aim, [])
  for (x, y) in @places { _ = bent.add_pin(Pin.nearest(Int(x) * 4, Int(y) * 9 / 4)) }
  bent
}
