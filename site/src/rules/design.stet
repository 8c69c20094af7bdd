// A model from the workshop, before and after it's signed.
import json { Json }

import ./model { Model }
import ./plan { Plan }
import ./ramp { Ramp }
import ./ride { Ride }
import ./run { Run }
import ./ticks { Ticks, time_text }

pub const longest_title = 30
pub const signing_tea = 50

pub type Title = Text where 1 <= it.char_count() <= longest_title

pub data Design { title: Title, plan: Plan }
pub Design is Json

pub fn Design.of(model: Model) -> Design { Design { title: model.title, plan: Plan.of(model) } }

pub fn Design.model(self) -> Model {
  Model {
    ..@plan.model(),
    title: @title,
    brief: "Build it, ride it, and sign it with your best run.",
    is_from_workshop: true,
  }
}

// A ramp and a release that are offered as a design's signing run. They may not earn enough.
pub data Signing { design: Design, ramp: Ramp, release: Ticks }
pub Signing is Json

pub fn Signing.tea(self) -> Ticks? {
  Run.of(@design.plan.model(), Ride.down(@design.plan.model(), @ramp), @release).tea()
}

pub type Signed { pub readonly signing: Signing, pub readonly architects_tea: Ticks }
  // It has a meeting that earns exactly its architect's score, and that's at least 0.50 s.
  claim @signing.tea() == @architects_tea and @architects_tea >= 50

pub fn Signed.of(take signing: Signing) -> Signed? {
  claim (result is not none) == ((signing.tea() else 0) >= 50)
  claim if result is some(signed) { signed.signing == signing }

  architects_tea = try signing.tea()
  if architects_tea < signing_tea { none } else { Signed { signing, architects_tea } }
}

// The architect's tea is never saved or sent. The signing run is ridden again whenever it's read.
pub Signed is StandIn {
  rejection = "must have a signing run that earns 0.50 s"

  fn stand_in(self) -> Signing { copy @signing }
  fn from_stand_in(take signing: Signing) -> Signed? { Signed.of(signing) }
}

pub fn Signed.model(self) -> Model {
  brief = "Its architect signed it with {time_text(@architects_tea)} of tea."
  Model { ..@signing.design.model(), brief, answer: @signing.ramp }
}
