import math { pi }

import ./cycloid { Cycloid }
import ./samples { Bending }
import ./strip { bend, join_up }

fn planks_through(points: [(F64, F64)]) -> List<Plank> {
  join_up(points.map(((x, y)) => Vector(x, y)))
}

fn energy(leg: Leg, seconds: F64) -> F64 {
  leg.velocity_after(seconds).length().powi(2) / 2.0 + 9.81 * leg.position_after(seconds).y
}

test "a straight slope takes the time that Galileo gives" {
  descent = descend(planks_through([(0.0, 30.0), (20.0, 15.0), (40.0, 0.0)]))
  expect descent.ending == :reached_end
  expect descent.seconds().is_near((2.0 * 50.0 / (9.81 * 0.6)).sqrt(), 1e-9)
}

test "half an arch of a cycloid takes the time that Huygens gives" {
  curve = Cycloid.between(Vector(0.0, 20.0), Vector(10.0 * pi, 0.0))
  expect curve.radius.is_near(10.0, 1e-9)
  expect curve.seconds().is_near(3.17187, 1e-5)
  expect descend(join_up(curve.points(2000))).seconds().is_near(3.17187, 1e-4)
}

test "the sledge stops at the height that it started from" {
  descent = descend(planks_through([(0.0, 10.0), (10.0, 0.0), (30.0, 20.0)]))
  last = descent.legs[descent.legs.size - 1]
  expect descent.ending == :stalled
  expect last.position_after(last.seconds).distance_to(Vector(20.0, 10.0)) < 1e-9
}

test "the sledge leaves a dome a third of the way down" {
  dome = List.filled_by(1500, i => Vector.at_angle(pi / 2.0 - F64(i) / 1000.0) * 30.0)
  flights = descend(join_up(dome)).legs.filter(leg => leg.slope is none)
  expect flights[0].from.y.is_near(20.0, 0.05)
}

// A drop of 5 meters and then a level launch from 5 meters up carries the sledge exactly 10 across.
fn jump_to(far_edge: F64) -> Descent {
  run_up = planks_through([(0.0, 10.0), (5.0, 5.0), (10.0, 5.0)])
  descend(run_up + planks_through([(far_edge, 0.0), (40.0, 0.0)]))
}

test "a jump is a parabola, and a flat landing keeps only the level speed" {
  descent = jump_to(19.9)
  expect descent.ending == :reached_end and descent.legs.size == 4
  expect descent.legs[3].from.distance_to(Vector(20.0, 0.0)) < 1e-6
  expect descent.legs[3].velocity.x.is_near(98.1.sqrt(), 1e-6)
}

expect jump_to(20.1).ending == :fell_short

test "a sledge that flies square into a bank stops there, and doesn't bounce up it" {
  dive = planks_through([(0.0, 20.0), (5.0, 10.0)])
  descent = descend(dive + planks_through([(6.0, 4.0), (8.0, 6.0), (40.0, 0.0)]))
  expect descent.ending == :stalled and descent.legs.size == 3
  expect descent.legs[2].velocity.length() == 0.0
}

test "on any ramp the sledge never jumps in place or gains energy" (bending: Bending) {
  legs = descend(bend(Vector(0.0, 48.0), bending.ramp(), Vector(100.0, 14.0))).legs
  expect legs[0].velocity.length() == 0.0
  for i, leg in legs {
    expect leg.seconds >= 0.0 and energy(leg, leg.seconds).is_near(energy(leg, 0.0), 1e-6)
    next = legs.get(i + 1) else continue
    expect leg.position_after(leg.seconds).distance_to(next.from) < 1e-6
    expect energy(next, 0.0) <= energy(leg, 0.0) + 1e-6
    if leg.slope is not none { expect energy(next, 0.0) >= energy(leg, 0.0) - 1e-6 }
  }
}

test "no ramp beats the cycloid" (bending: Bending) {
  (start, finish) = (Vector(0.0, 48.0), Vector(100.0, 14.0))
  descent = descend(bend(start, bending.ramp(), finish))
  if descent.ending == :reached_end {
    expect descent.seconds() > Cycloid.between(start, finish).seconds()
  }
}
