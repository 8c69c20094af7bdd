// Lets a sledge go at the top of some planks. There's no friction, no push and no time step: the
// descent is a chain of legs, each at a constant acceleration, and each worked out in closed form.
import ./energy { are_legs_in_range, is_fair_flight, is_honest, is_plank_in_range, stays_on_wood }
import ./strip { Plank }
import ./vector { Vector }

pub const g = 9.81

// Halving the search this often finds the moment of a landing to within a billionth of a second.
const landing_halvings = 40

// A slide along one plank, or a flight, in which the slope is none.
pub data Leg { from: Vector, velocity: Vector, slope: Vector?, seconds: F64 }

pub type Ending = reached_end | stalled | fell_short
pub data Descent { legs: List<Leg>, ending: Ending }

// A plank takes away the part of gravity that presses into it.
fn Leg.acceleration(self) -> Vector {
  if @slope is some(slope) { slope * (-g * slope.y) } else { Vector(0.0, -g) }
}

pub fn Leg.position_after(self, seconds: F64) -> Vector {
  @from + @velocity * seconds + @acceleration() * (seconds * seconds / 2.0)
}

pub fn Leg.velocity_after(self, seconds: F64) -> Vector { @velocity + @acceleration() * seconds }

pub fn Descent.seconds(self) -> F64 { @legs.sum(leg => leg.seconds) }

// The speed that falling this far gives. Every speed on the wood comes from here, so errors can't
// build up from plank to plank.
pub fn speed_after_drop(drop: F64) -> F64 {
  claim if 0.0 <= drop <= 1000.0 { (result * result / 2.0 - 9.81 * drop).abs() <= 1e-9 }

  if drop <= 0.0 { return 0.0 }
  (2.0 * g * drop).sqrt()
}

// The ceiling is the sledge's energy, given as the height that it could coast up to.
type Sledge { at: Vector, ceiling: F64, legs: List<Leg> = [] }

spec fn Sledge.is_honest(self, top: F64) -> Bool {
  top.abs() <= 500.0
    and @ceiling <= top
    and @at.y <= top + 5e-8
    and is_honest(@legs, top)
    and if stays_on_wood(@legs) { @ceiling == top }
}

pub fn descend(planks: [Plank]) -> Descent {
  spec top = planks[0].from.y
  spec has_sound_planks = every plank in planks { is_plank_in_range(plank) }
  claim if has_sound_planks and are_legs_in_range(result.legs) { is_honest(result.legs, top) }

  var sledge = Sledge { at: planks[0].from, ceiling: planks[0].from.y }
  var flight: Leg? = none

  for i, plank in planks {
    invariant if has_sound_planks and are_legs_in_range(sledge.legs) {
      sledge.is_honest(top) and if flight is some(arc) { is_fair_flight(arc, top) }
    }

    if flight is some(arc) {
      if arc.passes_under(plank.from) { return sledge.fly_to(plank.from.x, arc, :fell_short) }
      if not arc.passes_under(plank.to) { continue }
      sledge.land(arc, plank)
      flight = none
    }

    if not sledge.slide(plank) { return Descent { legs: sledge.legs, ending: :stalled } }
    if planks.get(i + 1) is some(next) and takes_off(plank, next, sledge.speed()) {
      velocity = plank.direction() * sledge.speed()
      jump = Leg { from: sledge.at, velocity, slope: none, seconds: 0.0 }
      proof energy.takeoff_is_fair(jump, plank, sledge.ceiling, top)
      flight = jump
    }
  }

  arc = flight else return Descent { legs: sledge.legs, ending: :reached_end }
  sledge.fly_to(planks[planks.size - 1].to.x, arc, :reached_end)
}

// Nothing holds the sledge down. It leaves the wood where that ends, or where it curves away faster
// than gravity can turn the sledge.
fn takes_off(plank: Plank, next: Plank, speed: F64) -> Bool {
  if next.from != plank.to { return true }
  downward_turn = -plank.direction().turned_left().dot(next.direction())
  curvature = 2.0 * downward_turn / (plank.length() + next.length())
  speed * speed * curvature > g * plank.direction().x
}

fn Sledge.speed(self) -> F64 { speed_after_drop(@ceiling - @at.y) }

// Returns false if the sledge comes to a stop before the end of the plank.
fn Sledge.slide(edit self, plank: Plank) -> Bool {
  claim identical(@ceiling, old @ceiling)
  claim if result { identical(@at, plank.to) and not (@at.y >= @ceiling) }
  claim if are_legs_in_range(@legs) { are_legs_in_range(old @legs) }
  claim if is_plank_in_range(plank) and are_legs_in_range(@legs) {
    every top: F64 {
      if (old self).is_honest(top) { @is_honest(top) }
    }
  }

  slope = plank.direction()
  entry_speed = @speed()
  leg = Leg { from: @at, velocity: slope * entry_speed, slope, seconds: 0.0 }
  if plank.to.y >= @ceiling {
    seconds = if slope.y > 0.0 { entry_speed / (g * slope.y) } else { 0.0 }
    @legs.push(Leg { ..leg, seconds })
    proof energy.slide_is_fair(@legs[@legs.size - 1], plank, @ceiling)
    return false
  }

  @at = plank.to
  mean_speed = (entry_speed + @speed()) / 2.0
  @legs.push(Leg { ..leg, seconds: leg.from.distance_to(@at) / mean_speed })
  proof energy.slide_is_fair(@legs[@legs.size - 1], plank, @ceiling)
  true
}

// A landing keeps only the speed that's along the plank. The rest is lost in the bump.
fn Sledge.land(edit self, arc: Leg, plank: Plank) {
  claim not (@ceiling > old @ceiling)
  claim if are_legs_in_range(@legs) { are_legs_in_range(old @legs) }
  claim if is_plank_in_range(plank) and are_legs_in_range(@legs) {
    every top: F64 {
      if (old self).is_honest(top) and is_fair_flight(arc, top) { @is_honest(top) }
    }
  }

  seconds = arc.seconds_to_meet(plank)
  kept_speed = max(arc.velocity_after(seconds).dot(plank.direction()), 0.0)
  @legs.push(Leg { ..arc, seconds })
  @at = arc.position_after(seconds)
  proof energy.cut_short(arc, seconds)
  proof energy.landing_is_finite(@at.y, arc.velocity_after(seconds), plank)
  @ceiling = min(@ceiling, @at.y + kept_speed * kept_speed / (2.0 * g))
}

fn Sledge.fly_to(self, x: F64, arc: Leg, ending: Ending) -> Descent {
  claim if are_legs_in_range(result.legs) { are_legs_in_range(@legs) }
  claim if are_legs_in_range(result.legs) {
    every top: F64 {
      if @is_honest(top) and is_fair_flight(arc, top) { is_honest(result.legs, top) }
    }
  }

  proof energy.cut_short(arc, arc.seconds_to(x))
  Descent { legs: @legs + [Leg { ..arc, seconds: arc.seconds_to(x) }], ending }
}

fn Leg.seconds_to(self, x: F64) -> F64 { (x - @from.x) / @velocity.x }

fn Leg.passes_under(self, point: Vector) -> Bool {
  @position_after(@seconds_to(point.x)).y < point.y
}

// The flight has to pass over the plank's start and under its end.
fn Leg.seconds_to_meet(self, plank: Plank) -> F64 {
  var over = plank.from, under = plank.to
  for _ in 0..landing_halvings {
    middle = (over + under) / 2.0
    if @passes_under(middle) { under = middle } else { over = middle }
  }

  @seconds_to(over.x)
}
