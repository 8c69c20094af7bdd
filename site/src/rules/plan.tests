import ./models
import ./ride { Ride }
import ./run { Run }
import ./samples { Bending }
import ./ticks { Ticks }

test "a copy of each model is within the limits, and has just the same heights and pieces" {
  original = each(models.all)
  plan = json.decode<Plan>(json.encode(Plan.of(original)))
  expect plan.model()
    == Model { ..original, id: "workshop", title: "", brief: "", answer: plan.model().answer }
}

test "a copy of each model gives the same runs as its original" (bending: Bending, release: Ticks) {
  for original in models.all {
    copied = Plan.of(original).model()
    for ramp in [bending.ramp(), original.answer] {
      ride = Ride.down(original, ramp)
      expect Run.of(copied, Ride.down(copied, ramp), release) == Run.of(original, ride, release)
    }
  }
}

fn can_be_read(
  roof: Int = 96,
  terrace: Int = 24,
  walls: Str = "",
  gaps: Str = "",
  doors: Str = "",
) -> Bool {
  pieces = "\"walls\":[{walls}],\"gaps\":[{gaps}],\"doors\":[{doors}]"
  json.try_decode<Plan>("\{\"roof\":{roof},\"terrace\":{terrace},{pieces}}") is not none
}

test "a plan is read just when it keeps to the limits" {
  expect can_be_read(roof: 60, terrace: 40) and can_be_read(terrace: 10)
  for (roof, terrace) in [(59, 10), (97, 10), (96, 9), (60, 41), (Int.max_value(), 10)] {
    expect not can_be_read(roof: roof, terrace: terrace)
  }

  wall = `{"left":10,"right":14,"bottom":96,"top":100,"material":"cork"}`
  expect can_be_read(walls: List.filled(6, wall).join(","))
  expect not can_be_read(walls: List.filled(7, wall).join(","))
  for (good, bad) in [
    (":10,", ":9,"), ("14", "13"), ("14", "191"), ("96", "97"), ("100", "101"), ("96", "96.5"),
  ] {
    expect not can_be_read(walls: wall.replace(good, bad))
  }

  gaps = `{"left":26,"right":86},{"left":10,"right":18}`
  expect can_be_read(gaps: gaps) and not can_be_read(gaps: gaps + `,{"left":150,"right":160}`)
  for (good, bad) in [("86", "87"), ("18", "17"), ("18", "19")] {
    expect not can_be_read(gaps: gaps.replace(good, bad))
  }

  door = `{"x":166,"y":76,"radius":24,"speed":30,"is_clockwise":true}`
  expect can_be_read(doors: "{door},{door}") and not can_be_read(doors: "{door},{door},{door}")
  for (good, bad) in [
    ("166", "167"), ("76", "77"), ("76", "23"), ("24", "9"), ("30", "31"), ("30", "4"),
  ] {
    expect not can_be_read(doors: door.replace(good, bad))
  }
}
