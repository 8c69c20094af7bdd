// Helpers that the tests of the rules share.
import ./model { Model }
import ./ramp { Aim, Pin, Ramp }

// The straight ramp is 105.62 m long, so Galileo has the friend down it in 8.18 s.
pub const slope = Model { id: "slope", title: "", brief: "", roof: 48.0, terrace: 14.0 }

pub const swoop = Ramp.through(80, [(200, 240), (600, 100)])

// Bytes spread generated pins evenly over the board.
pub data Bending { aim: Aim?, places: List<(u8, u8)> }

pub fn Bending.ramp(self) -> Ramp {
  var bent = Ramp.through(@aim, [])
  for (x, y) in @places { _ = bent.add_pin(Pin.nearest(Int(x) * 4, Int(y) * 9 / 4)) }
  bent
}
