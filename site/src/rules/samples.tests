// Helpers that the tests of the rules share.
import codec

import ./design { Design, Signed, Signing }
import ./model { Block, Model }
import ./models
import ./plan { Kind, Plan, Side }
import ./ramp { Aim, Pin, Ramp }

// The straight ramp is 105.62 m long, so Galileo has the friend down it in 8.18 s.
pub const slope = Model { id: "slope", title: "", brief: "", roof: 48.0, terrace: 14.0 }

pub const swoop = Ramp.through(80, [(200, 240), (600, 100)])

// Bytes spread generated pins evenly over the board.
pub data Bending { aim: Aim?, places: List<(u8, u8)> }

pub fn Bending.ramp(self) -> Ramp {
  var bent = Ramp.through(@aim, [])
  for (x, y) in @places { _ = bent.add_pin(Pin.nearest(Int(x) * 4, Int(y) * 9 / 4)) }
  bent
}

// Any of the models, after any work in the workshop.
pub data Building { original: u8, steps: List<Step> }
pub type Step = add(Kind) | remove(u8) | shift(u8, Side, i8, i8) | turn(i8, Bool)

pub fn Building.plan(self) -> Plan {
  var built = Plan.of(models.all[Int(@original) % models.all.size])
  for step in @steps {
    parts = built.parts()
    match step {
      :add(kind) => _ = built.add(kind)
      :remove(which) => built.remove(parts[Int(which) % parts.size])
      :shift(which, side, across, up) =>
        built.shift(parts[Int(which) % parts.size], side, across, up)
      :turn(speed, is_clockwise) => if built.doors.size > 0 {
        built.set_turning(0, speed, is_clockwise)
      }
    }
  }

  built
}

// The roof is at 45 m and the terrace at 15 m, and there's a cork wall from 50 to 56 m across.
pub fn garden_wall(height: Int = 16) -> Design {
  wall = Block { left: 50.0, right: 56.0, top: F64(height), material: :cork }
  Design.of(Model { ..slope, title: "Garden Wall", roof: 45.0, terrace: 15.0, blocks: [wall] })
}

pub fn aimed(degrees: Aim) -> Ramp { Ramp.through(degrees, []) }

pub fn signed_garden_wall() -> Signed {
  Signed.of(Signing { design: garden_wall(), ramp: aimed(50), release: 210 })
    else panic("it earns 2.10 s")
}

// Links that have been sent have to go on opening.
pub const sent = `{"design":{"title":"Garden Wall","plan":{"roof":90,"terrace":30,"walls":[`
  + `{"left":100,"right":112,"bottom":0,"top":32,"material":"cork"}],"gaps":[],"doors":[]}},`
  + `"ramp":{"aim":50,"pins":[]},"release":210}`

// The signed Garden Wall's link, with some of its text replaced.
pub fn tampered(changes: [(Str, Str)]) -> Text {
  var text: Text = sent
  for (from, to) in changes { text = text.replace(from, to) }
  "model={codec.base64_url(text)}"
}
