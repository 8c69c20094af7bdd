// The lemmas that follow rounding through a slide, a flight and a landing.
part of energy

pub proof fn slide_is_fair(leg: Leg, plank: Plank, ceiling: F64) {
  require sets_off(leg, plank.direction(), speed_after_drop(ceiling - leg.from.y))
  claim every top: F64 {
    if is_plank_in_range(plank) and is_under(leg.from.y, ceiling, top) {
      never_gains(leg, top) and if ceiling == top { never_loses(leg, top) }
    }
  } by {
    direction_is_unit(plank)
    leg_keeps_to_ceiling(leg, plank.direction(), ceiling, top)
  }
}

pub proof fn takeoff_is_fair(arc: Leg, plank: Plank, ceiling: F64, top: F64) {
  require arc.slope is none,
    sets_off(arc, plank.direction(), speed_after_drop(ceiling - arc.from.y))

  spec applies =
    is_plank_in_range(plank) and is_under(arc.from.y, ceiling, top) and arc.from.y <= top
  claim if applies { is_fair_flight(arc, top) }

  direction_is_unit(plank)
  prove every seconds: F64 {
    if applies and is_brief(seconds) { ends_fairly(arc, seconds, top) }
  } by {
    flight_ends_fairly(arc, plank.direction(), ceiling, top, seconds)
  }
}

pub proof fn cut_short(arc: Leg, seconds: F64) {
  claim every top: F64 {
    if is_fair_flight(arc, top) and is_brief(seconds) { ends_fairly(arc, seconds, top) }
  }
}

// The ceiling after a landing is a number, and not NaN.
pub proof fn landing_is_finite(height: F64, velocity: Vector, plank: Plank) {
  spec kept = max(velocity.dot(plank.direction()), 0.0)
  spec applies = is_plank_in_range(plank) and is_within(velocity, 2000.0) and height.abs() <= 1e5
  claim if applies { (height + kept * kept / (2.0 * 9.81)).is_finite() }
}

spec fn is_unit(way: Vector) -> Bool {
  opaque
  is_within(way, 1.1) and (way.x * way.x + way.y * way.y - 1.0).abs() <= 1e-14
}

// The leg sets off this way at this speed, and either keeps to that line or flies.
pub spec fn sets_off(leg: Leg, way: Vector, speed: F64) -> Bool {
  identical(leg.velocity, way * speed) and (leg.slope is none or identical(leg.slope, some(way)))
}

// A landing may leave the sledge a rounding error above the top.
pub spec fn is_under(height: F64, ceiling: F64, top: F64) -> Bool {
  height.abs() <= 500.0 and top.abs() <= 500.0 and ceiling <= top and height <= top + 5e-8
}

proof fn direction_is_unit(plank: Plank) {
  claim if is_plank_in_range(plank) { is_unit(plank.direction()) }
}

// This is the physics: a leg's position and velocity conserve energy between them.
proof fn leg_keeps_energy(leg: Leg, way: Vector, speed: F64, seconds: F64) {
  require sets_off(leg, way, speed), is_unit(way)
  require 0.0 <= speed <= 150.0, leg.from.y.abs() <= 500.0, is_brief(seconds)
  claim (energy_after(leg, seconds) - energy_of(speed, leg.from.y)).abs() <= 1e-7
  claim 9.81 * leg.position_after(seconds).y <= energy_after(leg, seconds) + 1e-9
  claim leg.position_after(seconds).y.abs() <= 1e5 and energy_after(leg, seconds).abs() <= 1e7
  claim is_within(leg.velocity_after(seconds), 2000.0)
}

proof fn speed_fits_ceiling(height: F64, ceiling: F64, top: F64) {
  require is_under(height, ceiling, top)

  spec speed = speed_after_drop(ceiling - height)
  claim 0.0 <= speed <= 150.0 and energy_of(speed, height).abs() <= 1e5
  claim energy_of(speed, height) <= 9.81 * top + 6e-7
  claim if height <= top { energy_of(speed, height) <= 9.81 * top + 1e-8 }
  claim if ceiling == top { energy_of(speed, height) >= 9.81 * top - 1e-8 }
}

proof fn leg_keeps_to_ceiling(leg: Leg, way: Vector, ceiling: F64, top: F64) {
  require is_unit(way), is_under(leg.from.y, ceiling, top)
  require sets_off(leg, way, speed_after_drop(ceiling - leg.from.y))
  claim never_gains(leg, top)
  claim if ceiling == top { never_loses(leg, top) }

  speed = speed_after_drop(ceiling - leg.from.y)
  speed_fits_ceiling(leg.from.y, ceiling, top)
  prove every seconds: F64 {
    if is_brief(seconds) {
      is_at_most(energy_after(leg, seconds), top)
        and if ceiling == top { is_at_least(energy_after(leg, seconds), top) }
    }
  } by {
    leg_keeps_energy(leg, way, speed, seconds)
    errors_add_up(energy_after(leg, seconds), energy_of(speed, leg.from.y), top)
  }
}

proof fn flight_ends_fairly(arc: Leg, way: Vector, ceiling: F64, top: F64, seconds: F64) {
  require is_unit(way), is_under(arc.from.y, ceiling, top), arc.from.y <= top, is_brief(seconds)
  require arc.slope is none, sets_off(arc, way, speed_after_drop(ceiling - arc.from.y))
  claim ends_fairly(arc, seconds, top)

  speed = speed_after_drop(ceiling - arc.from.y)
  speed_fits_ceiling(arc.from.y, ceiling, top)
  leg_keeps_to_ceiling(Leg { ..arc, seconds }, way, ceiling, top)
  leg_keeps_energy(arc, way, speed, seconds)
  height = arc.position_after(seconds).y
  stays_below(height, energy_after(arc, seconds), energy_of(speed, arc.from.y), top)
}

proof fn errors_add_up(later: F64, first: F64, top: F64) {
  require (later - first).abs() <= 1e-7, top.abs() <= 500.0, first.abs() <= 1e5, later.abs() <= 1e7
  claim if first <= 9.81 * top + 6e-7 { is_at_most(later, top) }
  claim if first >= 9.81 * top - 1e-8 { is_at_least(later, top) }
}

proof fn stays_below(height: F64, later: F64, first: F64, top: F64) {
  require (later - first).abs() <= 1e-7, top.abs() <= 500.0, first.abs() <= 1e5, later.abs() <= 1e7
  require height.abs() <= 1e5, 9.81 * height <= later + 1e-9, first <= 9.81 * top + 1e-8
  claim height <= top + 5e-8
}
