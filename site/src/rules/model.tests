test "a door starts upright, and both its leaves turn at its own rate" {
  way = each(1.0, -1.0)
  door = Door { hub: Vector(50.0, 20.0), radius: 10.0, degrees_a_second: 15.0 * way }
  for side in [1.0, -1.0] {
    expect door.distance_to(door.hub + Vector(3.0, 9.0) * side, 0).is_near(3.0, 1e-9)
    expect door.distance_to(door.hub + Vector(3.0, 14.0) * side, 0).is_near(5.0, 1e-9)

    // In 2 s it turns 30°, so the upper tip swings 5 m across, to the left if counterclockwise.
    expect door.distance_to(door.hub + Vector(-5.0 * way, 8.66025) * side, 200) < 1e-4
    expect door.distance_to(door.hub + Vector(0.0, 10.0) * side, 200).is_near(5.0, 1e-9)
  }
}
