import ./model { Block, Gap }
import ./models
import ./samples { Bending, Building, slope, swoop }

test "the straight strip ties with the friend" {
  expect Ride.of_friend(slope).ticks() == 818
  ride = Ride.down(slope, Ramp.straight())
  expect ride.ticks() == 818 and ride.mishap is none
}

test "poses are a hundredth of a second apart" {
  // She gains 9.81 * 34 / 105.62 = 3.158 m/s each second.
  pose = Ride.of_friend(slope).poses[200]
  expect pose.speed.is_near(6.316, 0.001)
  expect pose.at.distance_to(slope.start()).is_near(6.316, 0.001)
}

test "a swoop gets to the finish over two seconds sooner" {
  ride = Ride.down(slope, swoop)
  expect ride.mishap is none and ride.ticks() < 618
  expect ride.poses[ride.ticks()].at.distance_to(slope.finish()) < 1e-9
}

test "a wall stops the sledge at its face" {
  walled = Model { ..slope, blocks: [Block { left: 60.0, right: 61.0, top: 30.0 }] }
  ride = Ride.down(walled, swoop)
  expect ride.mishap == :hit_wall
  expect 58.4 < ride.poses[ride.ticks()].center().x < 58.7
}

test "a wall is solid wherever it stands, and wherever it comes in the list" {
  left = F64(each(1..20) * 5 + 4)
  var blocks = List.filled(3, Block { left: 10.0, right: 90.0, bottom: 55.0, top: 60.0 })
  blocks.insert(each(0, 3), Block { left, right: left + 0.1, top: 50.0 })
  ride = Ride.down(Model { ..slope, blocks }, swoop)
  expect ride.mishap == :hit_wall
  expect left - 1.6 < ride.poses[ride.ticks()].center().x < left - 1.3
}

test "every wall of every model stops a rider within 1.6 m of its sides or its corners" {
  for model in models.all {
    for block in model.blocks {
      middle = (block.bottom + block.top) / 2.0
      (open_end, outward) = if block.bottom > 0.0 { (block.bottom, -1.0) } else { (block.top, 1.0) }
      approaches = [
        (Vector(block.left, middle), Vector(-1.0, 0.0)),
        (Vector(block.right, middle), Vector(1.0, 0.0)),
        (Vector(block.left + 1.0, open_end), Vector(0.0, outward)),
        (Vector(block.left, open_end), Vector(-0.6, 0.8 * outward)),
        (Vector(block.right, block.top), Vector(0.6, 0.8)),
      ]

      for (edge, away) in approaches {
        expect collision(model, edge + away * 1.599) == :hit_wall
        expect collision(model, edge + away * 1.601) != :hit_wall
      }
    }
  }
}

// Walls are looked for once a tick, so a corner can brush the rider unseen between two looks. This
// sledge is doing 29.5 m/s, and none can do 31.
test "a corner that reaches 1 cm into the rider's way is never missed, even at full speed" {
  steep = Model { ..slope, terrace: 2.0 }
  (reach, is_hit) = each((0.01, true), (-0.001, false))
  x = 96.0 + F64(each(0..30)) / 100.0
  corner = Vector(x, 48.0 - 0.46 * x) + Vector(46.0, 100.0).unit() * (3.2 - reach)
  eave = Block { left: corner.x, right: 100.0, bottom: corner.y, top: 30.0 }
  expect (Ride.down(Model { ..steep, blocks: [eave] }, Ramp.straight()).mishap == :hit_wall)
    == is_hit
}

test "the last arch of The Two Courts stops a ride that has cleared the rest" {
  ride =
    Ride.down(models.all[3], Ramp.through(83, [(139, 165), (454, 168), (622, 165), (851, 170)]))
  expect ride.mishap == :hit_wall and 74.4 < ride.poses[ride.ticks()].center().x < 74.7
}

test "the ground is at 0, and it's water in each gap" {
  wharves = models.all[5]
  for x in [23.9, 38.1, 65.9, 84.1] { expect collision(wharves, Vector(x, 1.599)) == :grounded }
  for x in [24.1, 37.9, 66.1, 83.9] { expect collision(wharves, Vector(x, 1.599)) == :fell_short }
  for x in [10.0, 30.0] { expect collision(wharves, Vector(x, 1.6)) is none }
}

test "the rider sits 1.6 m out from the runners, and leans with them" {
  pose = Pose { at: Vector(10.0, 20.0), heading: Vector(0.6, -0.8) }
  expect pose.center().distance_to(Vector(11.28, 20.96)) < 1e-9
}

test "the rider needs headroom under an arch" {
  (bottom, fits) = each((13.0, false), (13.5, true))
  arched = Model { ..slope, blocks: [Block { left: 60.0, right: 61.0, bottom, top: 30.0 }] }
  expect (Ride.down(arched, swoop).mishap is none) == fits
}

test "a strip that starts uphill goes nowhere" {
  ride = Ride.down(slope, Ramp.through(none, [(300, 520)]))
  expect ride.mishap == :stalled and ride.ticks() == 0
}

expect Ride.down(slope, Ramp.through(none, [(200, 10), (800, 10)])).mishap == :grounded
expect Ride.down(slope, Ramp.through(none, [(600, 60), (850, 200)])).mishap == :overshot

test "a sledge in the air finishes if it's within 2 m of the terrace, and overshoots if it isn't" {
  (hump, height, finishes) = each((125, 0.03, true), (140, 1.88, true), (141, 2.02, false))
  ride = Ride.down(slope, Ramp.through(none, [(600, 60), (850, hump)]))
  last = ride.poses[ride.ticks()]
  expect last.is_airborne and last.at.distance_to(Vector(100.0, 14.0 + height)) < 0.005
  expect if finishes { ride.mishap is none } else { ride.mishap == :overshot }
}

// Galileo has a straight ramp take 29.977 s if it drops 2.27 m, and 30.043 s if it drops 2.26 m.
test "a ride has 30 s to finish" {
  in_time = Ride.down(Model { ..slope, terrace: 48.0 - 2.27 }, Ramp.straight())
  expect in_time.mishap is none and in_time.ticks() == 2998
  too_slow = Ride.down(Model { ..slope, terrace: 48.0 - 2.26 }, Ramp.straight())
  expect too_slow.mishap == :out_of_time and too_slow.ticks() == 3000
}

test "a sledge that only creeps is stopped where it has got to after 30 s" {
  creep = Ramp.through(none, List.filled_by(6, i => (120 * (i + 1), 479 - i)))
  ride = Ride.down(slope, creep)
  expect descend(slope.planks(creep)).ending == :reached_end
  expect ride.mishap == :out_of_time and ride.ticks() == 3000

  // On a slope of 1 in 120, that's 9.81 / 120 * 30² / 2 meters.
  expect ride.poses[3000].at.x.is_near(36.79, 1.0)
}

test "a gap swallows a swoop, but a hump carries the sledge over it" {
  canal = Model { ..slope, gaps: [Gap { left: 50.0, right: 65.0 }] }
  expect Ride.down(canal, swoop).mishap == :fell_short
  ride = Ride.down(canal, Ramp.through(none, [(300, 140), (500, 160), (650, 130)]))
  expect ride.mishap is none
  expect ride.poses.all(pose => pose.is_airborne or not (50.0 < pose.at.x < 65.0))
}

test "any ride that finishes has stayed clear of the walls and the ground" (bending: Bending) {
  blocks = [Block { left: 30.0, right: 40.0, bottom: 22.0, top: 28.0 }]
  var town = Model { ..slope, blocks }
  if each(false, true) { town.gaps.push(Gap { left: 60.0, right: 68.0 }) }
  ride = Ride.down(town, bending.ramp())
  expect ride.poses.all(pose => pose.center().x.is_finite() and pose.center().y.is_finite())
  if ride.mishap is not none { return }
  expect ride.poses[ride.ticks()].at.x.is_near(100.0, 1e-6)
  expect ride.poses.all(pose => pose.at.y >= 0.0 and blocks[0].distance_to(pose.at) > 0.0)
}

// Wild ramps seldom get past a model's first obstacle, so each is tried on the open slope too.
fn sample_models() -> List<Model> { [slope, models.all[3], models.all[5]] }

fn energy_in(pose: Pose) -> F64 { pose.speed.powi(2) / 2.0 + 9.81 * pose.at.y }

// The last pose is left out of the timing, since it's up to half a tick early or late.
fn expect_honest_gravity(model: Model, ride: Ride) {
  expect ride.poses[0].at == model.start() and ride.poses[0].speed == 0.0
  for tick in 1..=ride.ticks() {
    (earlier, later) = (ride.poses[tick - 1], ride.poses[tick])
    expect energy_in(later) <= energy_in(earlier) + 1e-6
    if tick == ride.ticks() { continue }

    // It covers no more ground than its speed allows, and no less unless it turns or lands.
    pace = earlier.at.distance_to(later.at) * 100.0
    expect pace <= earlier.speed + 0.0491
    if energy_in(later) > energy_in(earlier) - 1e-6 and earlier.heading.dot(later.heading) > 0.999 {
      expect pace.is_near((earlier.speed + later.speed) / 2.0, 0.02)
    }
  }
}

test "any ride starts from rest, moves at its speed and never gains energy" (bending: Bending) {
  for model in sample_models() {
    expect_honest_gravity(model, Ride.down(model, bending.ramp()))
  }
}

test "so do the architect's and the friend's, and she loses none" {
  for model in models.all {
    expect_honest_gravity(model, Ride.down(model, model.answer))
    hers = Ride.of_friend(model)
    expect_honest_gravity(model, hers)
    expect hers.poses.all(pose => energy_in(pose).is_near(9.81 * model.roof, 1e-6))
    expect hers.poses[hers.ticks()].at.distance_to(model.finish()) < 1e-6
  }
}

test "in the air, a sledge falls at 9.81 m/s², and points the way that it's going" {
  wharves = models.all[5]
  poses = Ride.down(wharves, wharves.answer).poses
  for tick in 1..poses.size - 2 {
    if not poses[tick - 1..tick + 2].all(pose => pose.is_airborne) { continue }
    (coming, going) = (poses[tick].at - poses[tick - 1].at, poses[tick + 1].at - poses[tick].at)
    expect ((going - coming) * 10000.0).distance_to(Vector(0.0, -9.81)) < 1e-6
    expect poses[tick].heading.distance_to((coming + going).unit()) < 1e-6
  }
}

test "a sledge is on the wood or in the air above it, and never sinks through" (bending: Bending) {
  for model in sample_models() {
    planks = model.planks(bending.ramp())
    for pose in Ride.down(model, bending.ramp()).poses {
      plank = planks[planks.partition_point(it => it.to.x < pose.at.x - 1e-9)]
      if not pose.is_airborne {
        expect pose.at.distance_to_segment(plank.from, plank.to) < 1e-6
      } else if pose.at.x > plank.from.x + 1e-9 {
        expect pose.at.y > plank.point_at(pose.at.x).y - 1e-6
      }
    }
  }
}

// A flight that drops all but straight into a gap can be out of range, since its leg runs on
// underground to the far bank.
test "the claims about energy apply to any ride that doesn't fall short" (bending: Bending) {
  for model in sample_models() {
    ramp = bending.ramp()
    if descend(model.planks(ramp)).ending != :fell_short {
      claim is_in_range(model, ramp)
    }
  }
}

test "and to such a ride on any model from the workshop" (building: Building, bending: Bending) {
  (model, ramp) = (building.plan().model(), bending.ramp())
  if descend(model.planks(ramp)).ending != :fell_short {
    claim is_in_range(model, ramp)
  }
}

test "and to each of the architect's" {
  model = each(models.all)
  claim is_in_range(model, model.answer)
}

test "a sledge that tips all but straight into a gap still falls honestly, and into the water" {
  canal = models.all[4]
  ramp = each(
    Ramp.through(63, [(435, 365), (479, 476), (499, 52)]),
    Ramp.through(77, [(454, 327), (477, 442), (497, 85)]),
  )
  expect descend(canal.planks(ramp)).legs.any(leg => leg.seconds > 100.0)
  ride = Ride.down(canal, ramp)
  expect_honest_gravity(canal, ride)
  expect ride.mishap == :fell_short and ride.poses[ride.ticks()].center().y < 1.6
}
