import ./models
import ./ramp { Ramp }
import ./ride { Ride }
import ./run { Run }
import ./samples { Bending, Building }
import ./ticks { Ticks }

test "a copy of each model is within the limits, and has just the same heights and pieces" {
  original = each(models.all)
  plan = json.decode<Plan>(json.encode(Plan.of(original)))
  expect plan.model()
    == Model { ..original, id: "workshop", title: "", brief: "", answer: plan.model().answer }
}

test "a copy of each model gives the same runs as its original" (bending: Bending, release: Ticks) {
  for original in models.all {
    copied = Plan.of(original).model()
    for ramp in [bending.ramp(), original.answer] {
      ride = Ride.down(original, ramp)
      expect Run.of(copied, Ride.down(copied, ramp), release) == Run.of(original, ride, release)
    }
  }
}

fn can_be_read(
  roof: Int = 96,
  terrace: Int = 24,
  walls: Str = "",
  gaps: Str = "",
  doors: Str = "",
) -> Bool {
  pieces = "\"walls\":[{walls}],\"gaps\":[{gaps}],\"doors\":[{doors}]"
  json.try_decode<Plan>("\{\"roof\":{roof},\"terrace\":{terrace},{pieces}}") is not none
}

test "a plan is read just when it keeps to the limits" {
  expect can_be_read(roof: 60, terrace: 40) and can_be_read(terrace: 10)
  for (roof, terrace) in [(59, 10), (97, 10), (96, 9), (60, 41), (Int.max_value(), 10)] {
    expect not can_be_read(roof: roof, terrace: terrace)
  }

  wall = `{"left":10,"right":14,"bottom":96,"top":100,"material":"cork"}`
  expect can_be_read(walls: List.filled(6, wall).join(","))
  expect not can_be_read(walls: List.filled(7, wall).join(","))
  for (good, bad) in [
    (":10,", ":9,"), ("14", "13"), ("14", "191"), ("96", "97"), ("100", "101"), ("96", "96.5"),
  ] {
    expect not can_be_read(walls: wall.replace(good, bad))
  }

  gaps = `{"left":26,"right":86},{"left":10,"right":18}`
  expect can_be_read(gaps: gaps) and not can_be_read(gaps: gaps + `,{"left":150,"right":160}`)
  for (good, bad) in [("86", "87"), ("18", "17"), ("18", "19")] {
    expect not can_be_read(gaps: gaps.replace(good, bad))
  }

  door = `{"x":166,"y":76,"radius":24,"speed":30,"is_clockwise":true}`
  expect can_be_read(doors: "{door},{door}") and not can_be_read(doors: "{door},{door},{door}")
  for (good, bad) in [
    ("166", "167"), ("76", "77"), ("76", "23"), ("24", "9"), ("30", "31"), ("30", "4"),
  ] {
    expect not can_be_read(doors: door.replace(good, bad))
  }
}

test "the roof and the terrace stop at their limits, and 10 m from each other" {
  var plan = Plan.of(models.all[0])
  for (part, up, roof, terrace) in [
    (Part.roof, 99, 48.0, 12.0),
    (Part.terrace, -99, 48.0, 5.0),
    (Part.roof, -99, 30.0, 5.0),
    (Part.terrace, 99, 30.0, 20.0),
    (Part.roof, 21, 40.5, 20.0),
    (Part.terrace, 10, 40.5, 25.0),
    (Part.roof, -99, 35.0, 25.0),
  ] {
    plan.shift(part, :whole, 7, up)
    expect plan.model().roof == roof and plan.model().terrace == terrace
  }
}

// The Courtyard's gatehouse is from 24 to 38 m across, and from 14 to 33 m up.
test "a wall stops at the edges of the board, and at 2 m each way" {
  for (side, by, edges) in [
    (Side.whole, 3, (25.5, 39.5, 15.5, 34.5)),
    (Side.whole, 999, (81.0, 95.0, 31.0, 50.0)),
    (Side.whole, -999, (5.0, 19.0, 0.0, 19.0)),
    (Side.left, -999, (5.0, 38.0, 14.0, 33.0)),
    (Side.left, 999, (36.0, 38.0, 14.0, 33.0)),
    (Side.right, -999, (24.0, 26.0, 14.0, 33.0)),
    (Side.right, 999, (24.0, 95.0, 14.0, 33.0)),
    (Side.bottom, -999, (24.0, 38.0, 0.0, 33.0)),
    (Side.bottom, 999, (24.0, 38.0, 31.0, 33.0)),
    (Side.top, -999, (24.0, 38.0, 14.0, 16.0)),
    (Side.top, 999, (24.0, 38.0, 14.0, 50.0)),
  ] {
    var plan = Plan.of(models.all[2])
    plan.shift(:wall(0), side, by, by)
    block = plan.model().blocks[0]
    expect (block.left, block.right, block.bottom, block.top) == edges
  }
}

// The Wharves' gaps are from 24 to 38 m and from 66 to 84 m.
test "a gap stops at the edges, 4 m from the other, and at 4 m and 30 m wide" {
  for (index, side, by, left, right) in [
    (0, Side.whole, -999, 5.0, 19.0),
    (0, Side.whole, 999, 48.0, 62.0),
    (1, Side.whole, -999, 42.0, 60.0),
    (1, Side.whole, 999, 77.0, 95.0),
    (0, Side.left, -999, 8.0, 38.0),
    (0, Side.left, 999, 34.0, 38.0),
    (0, Side.right, 999, 24.0, 54.0),
    (1, Side.right, 999, 66.0, 95.0),
    (1, Side.right, -999, 66.0, 70.0),
  ] {
    var plan = Plan.of(models.all[5])
    plan.shift(:gap(index), side, by, by)
    expect plan.model().gaps[index] == Gap { left, right }
  }
}

test "a door stops with its whole drum on the board, and within its sizes and speeds" {
  var plan = Plan.of(models.all[6])
  for (side, by, x, y, radius) in [
    (Side.right, 999, 56.0, 14.0, 12.0),
    (Side.whole, 999, 83.0, 38.0, 12.0),
    (Side.left, 999, 83.0, 38.0, 5.0),
    (Side.whole, -999, 10.0, 5.0, 5.0),
    (Side.whole, 3, 11.5, 6.5, 5.0),
    (Side.top, 999, 11.5, 6.5, 6.5),
  ] {
    plan.shift(:door(0), side, by, by)
    expect plan.model().doors[0] == Door { hub: Vector(x, y), radius, degrees_a_second: 17.0 }
  }

  for (speed, is_clockwise, rate) in [(0, false, 5.0), (99, true, -30.0)] {
    plan.set_turning(0, speed, is_clockwise)
    expect plan.model().doors[0].degrees_a_second == rate
  }
}

test "any plan can be filled up to six walls, two gaps and two doors" (building: Building) {
  var plan = building.plan()
  for kind in Kind.all {
    while plan.add(kind) is some(part) { expect plan.parts().has(part) }
  }

  expect (plan.walls.size, plan.gaps.size, plan.doors.size) == (6, 2, 2)
  expect json.try_decode<Plan>(json.encode(plan)) == plan
}

test "removing a piece leaves the others" {
  var plan = Plan.of(models.all[7])
  for part in [Part.roof, Part.wall(1), Part.gap(0), Part.door(0)] { plan.remove(part) }
  hotel = models.all[7]
  expect plan.model().blocks == [0, 2, 3].map(it => hotel.blocks[it])
  expect plan.model().gaps == [] and plan.model().doors == hotel.doors[1..]
}

test "on any plan, any ride is honest and hers takes under 15 s" (
  building: Building,
  bending: Bending,
) {
  model = building.plan().model()
  expect Ride.of_friend(model).ticks() <= 1435
  for pose in Ride.down(model, bending.ramp()).poses {
    expect pose.center().x.is_finite() and pose.center().y.is_finite()
    expect pose.speed.powi(2) / 2.0 + 9.81 * pose.at.y <= 9.81 * model.roof + 1e-6
  }
}

// This strip has 410 planks, so every 10 m one of them ends within a rounding error of a bank.
test "wherever a gap is, the sledge leaves a straight strip along its slope" {
  var plan = Plan.of(Model { ..models.all[0], roof: 30.0, terrace: 8.0 })
  gap = plan.add(:gap) else panic("there's room")
  plan.shift(gap, :whole, -999, 0)
  for _ in 0..160 {
    model = plan.model()
    slope = (model.finish() - model.start()).unit()
    expect model.planks(Ramp.straight()).all(it => it.direction().distance_to(slope) < 1e-6)
    flying = Ride.down(model, Ramp.straight()).poses.first_where(it => it.is_airborne)
    expect flying is some(pose) and pose.heading.distance_to(slope) < 0.03
    plan.shift(gap, :whole, 1, 0)
  }
}
