import ./models
import ./samples { Building }

// This is a finger on a phone, where a meter is three pixels.
fn pressed(plan: Plan, chosen: Part, x: F64, y: F64) -> (Part, Side)? {
  grip = try grip_near(plan, chosen, Vector(x, y), 8.0, 1.0 / 3.0)
  (grip.part, grip.side)
}

test "a press takes a part whole, and the chosen one by its sides too" {
  hotel = Plan.of(models.all[7])
  expect pressed(hotel, :roof, 27.0, 46.0) == (Part.wall(1), Side.whole)
  expect pressed(hotel, :wall(1), 27.0, 46.0) == (Part.wall(1), Side.top)
  expect pressed(hotel, :roof, 53.0, -3.0) == (Part.gap(0), Side.whole)
  expect pressed(hotel, :gap(0), 61.0, -1.0) == (Part.gap(0), Side.right)
  expect pressed(hotel, :wall(1), 27.0, 24.0) == (Part.door(0), Side.whole)
  expect pressed(hotel, :door(1), 107.0, 10.0) == (Part.terrace, Side.whole)
  expect pressed(hotel, :roof, 53.0, 30.0) is none
}

test "a small piece can be taken from inside a large one" {
  var plan = Plan.of(models.all[2])
  plan.shift(:wall(0), :right, 999, 0)
  plan.shift(:wall(0), :bottom, 0, -999)
  expect pressed(plan, :wall(0), 75.0, 10.0) == (Part.wall(1), Side.whole)
}

test "every grip of the chosen part can be taken, however crowded the model" (building: Building) {
  plan = building.plan()
  for part in plan.parts() {
    for grip in grips_on(plan.model(), part, 1.0 / 3.0) {
      expect pressed(plan, part, grip.at.x + 2.0, grip.at.y - 2.0) == (part, grip.side)
    }
  }
}
