// What the claims about energy mean. None of this is ever run.
import ./gravity { Leg, speed_after_drop }
import ./strip { Plank }
import ./vector { Vector }

part proofs/energy

// In joules for each kilogram.
pub spec fn energy_of(speed: F64, height: F64) -> F64 { speed * speed / 2.0 + 9.81 * height }

pub spec fn energy_after(leg: Leg, seconds: F64) -> F64 {
  opaque
  energy_of(leg.velocity_after(seconds).length(), leg.position_after(seconds).y)
}

// These compare an energy with that of a sledge at rest at the top. What they allow for rounding
// would lift it by a tenth of a micrometer.
pub spec fn is_at_most(energy: F64, top: F64) -> Bool {
  opaque
  energy <= 9.81 * top + 1e-6
}

pub spec fn is_at_least(energy: F64, top: F64) -> Bool {
  opaque
  energy >= 9.81 * top - 1e-6
}

pub spec fn never_gains(leg: Leg, top: F64) -> Bool {
  opaque
  every seconds: F64 {
    if is_brief(seconds) { is_at_most(energy_after(leg, seconds), top) }
  }
}

pub spec fn never_loses(leg: Leg, top: F64) -> Bool {
  opaque
  every seconds: F64 {
    if is_brief(seconds) { is_at_least(energy_after(leg, seconds), top) }
  }
}

pub spec fn stays_on_wood(legs: [Leg]) -> Bool {
  every leg in legs { leg.slope is not none }
}

// There's no push, and there's no friction.
pub spec fn is_honest(legs: [Leg], top: F64) -> Bool {
  (every leg in legs { never_gains(leg, top) })
    and if stays_on_wood(legs) {
      every leg in legs { never_loses(leg, top) }
    }
}

// Whenever this flight is cut short, it has gained nothing, and is no higher than the top.
pub spec fn is_fair_flight(arc: Leg, top: F64) -> Bool {
  opaque
  every seconds: F64 {
    if is_brief(seconds) { ends_fairly(arc, seconds, top) }
  }
}

pub spec fn ends_fairly(arc: Leg, seconds: F64, top: F64) -> Bool {
  arc.slope is none
    and never_gains(Leg { ..arc, seconds }, top)
    and -1e5 <= arc.position_after(seconds).y <= top + 5e-8
    and is_within(arc.velocity_after(seconds), 2000.0)
}

// Rounding can only be bounded if the numbers are, so the claims ask for these ranges. That real
// rides keep to them is only tested.
pub spec fn is_plank_in_range(plank: Plank) -> Bool {
  plank.from.y.abs() <= 500.0
    and plank.to.y.abs() <= 500.0
    and 1e-15 <= plank.to.x - plank.from.x <= 500.0
}

pub spec fn are_legs_in_range(legs: [Leg]) -> Bool {
  every leg in legs { is_brief(leg.seconds) and leg.from.y.abs() <= 500.0 }
}

pub spec fn is_brief(seconds: F64) -> Bool { 0.0 <= seconds <= 100.0 }

pub spec fn is_within(vector: Vector, limit: F64) -> Bool {
  vector.x.abs() <= limit and vector.y.abs() <= limit
}
