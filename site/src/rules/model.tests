import ./models
import ./samples { Bending }

test "every model's strip is cut at the banks of each gap, and nowhere else" (bending: Bending) {
  for model in models.all {
    planks = model.planks(bending.ramp())
    var cuts = List<Gap>()
    for i in 1..planks.size {
      (near, far) = (planks[i - 1].to, planks[i].from)
      if near != far { cuts.push(Gap { left: near.x, right: far.x }) }
    }

    expect cuts == model.gaps
    expect planks[0].from == model.start() and planks[planks.size - 1].to == model.finish()
  }
}

test "a plank that's sawn keeps its slope" {
  plank = Plank { from: Vector(10.0, 8.0), to: Vector(14.0, 6.0) }
  expect Gap { left: 11.0, right: 30.0 }.saw(plank) == Plank { ..plank, to: Vector(11.0, 7.5) }
  expect Gap { left: 0.0, right: 11.0 }.saw(plank) == Plank { ..plank, from: Vector(11.0, 7.5) }
}

test "a door starts upright, and both its leaves turn at its own rate" {
  way = each(1.0, -1.0)
  door = Door { hub: Vector(50.0, 20.0), radius: 10.0, degrees_a_second: 15.0 * way }
  for side in [1.0, -1.0] {
    expect door.distance_to(door.hub + Vector(3.0, 9.0) * side, 0).is_near(3.0, 1e-9)
    expect door.distance_to(door.hub + Vector(3.0, 14.0) * side, 0).is_near(5.0, 1e-9)

    // In 2 s it turns 30°, so the upper tip swings 5 m across, to the left if counterclockwise.
    expect door.distance_to(door.hub + Vector(-5.0 * way, 8.66025) * side, 200) < 1e-4
    expect door.distance_to(door.hub + Vector(0.0, 10.0) * side, 200).is_near(5.0, 1e-9)
  }
}
