import ./model { Block, Gap }
import ./samples { Bending, slope, swoop }

test "the straight strip ties with the friend" {
  expect Ride.of_friend(slope).ticks() == 818
  ride = Ride.down(slope, Ramp.straight())
  expect ride.ticks() == 818 and ride.mishap is none
}

test "poses are a hundredth of a second apart" {
  // She gains 9.81 * 34 / 105.62 = 3.158 m/s each second.
  pose = Ride.of_friend(slope).poses[200]
  expect pose.speed.is_near(6.316, 0.001)
  expect pose.at.distance_to(slope.start()).is_near(6.316, 0.001)
}

test "a swoop gets to the finish over two seconds sooner" {
  ride = Ride.down(slope, swoop)
  expect ride.mishap is none and ride.ticks() < 618
  expect ride.poses[ride.ticks()].at.distance_to(slope.finish()) < 1e-9
}

test "a wall stops the sledge at its face" {
  walled = Model { ..slope, blocks: [Block { left: 60.0, right: 61.0, top: 30.0 }] }
  ride = Ride.down(walled, swoop)
  expect ride.mishap == :hit_wall
  expect 58.4 < ride.poses[ride.ticks()].center().x < 58.7
}

test "the rider needs headroom under an arch" {
  (bottom, fits) = each((13.0, false), (13.5, true))
  arched = Model { ..slope, blocks: [Block { left: 60.0, right: 61.0, bottom, top: 30.0 }] }
  expect (Ride.down(arched, swoop).mishap is none) == fits
}

test "a strip that starts uphill goes nowhere" {
  ride = Ride.down(slope, Ramp.through(none, [(300, 520)]))
  expect ride.mishap == :stalled and ride.ticks() == 0
}

expect Ride.down(slope, Ramp.through(none, [(200, 10), (800, 10)])).mishap == :grounded
expect Ride.down(slope, Ramp.through(none, [(600, 60), (850, 200)])).mishap == :overshot

test "a gap swallows a swoop, but a hump carries the sledge over it" {
  canal = Model { ..slope, gaps: [Gap { left: 50.0, right: 65.0 }] }
  expect Ride.down(canal, swoop).mishap == :fell_short
  ride = Ride.down(canal, Ramp.through(none, [(300, 140), (500, 160), (650, 130)]))
  expect ride.mishap is none
  expect ride.poses.all(pose => pose.is_airborne or not (50.0 < pose.at.x < 65.0))
}

test "any ride that finishes has stayed clear of the walls and the ground" (bending: Bending) {
  blocks = [Block { left: 30.0, right: 40.0, bottom: 22.0, top: 28.0 }]
  var town = Model { ..slope, blocks }
  if each(false, true) { town.gaps.push(Gap { left: 60.0, right: 68.0 }) }
  ride = Ride.down(town, bending.ramp())
  expect ride.poses.all(pose => pose.center().x.is_finite() and pose.center().y.is_finite())
  if ride.mishap is not none { return }
  expect ride.poses[ride.ticks()].at.x.is_near(100.0, 1e-6)
  expect ride.poses.all(pose => pose.at.y >= 0.0 and blocks[0].distance_to(pose.at) > 0.0)
}
