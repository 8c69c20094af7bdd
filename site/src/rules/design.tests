import ./cups { three_cup_mark, two_cup_mark }
import ./models
import ./samples { aimed, garden_wall, signed_garden_wall }

fn score_for(design: Design, degrees: Int, release: Ticks) -> Ticks? {
  Signed.of(Signing { design, ramp: aimed(degrees), release })?.architects_tea
}

test "signing takes a meeting with half a second of tea" {
  model = garden_wall().model()
  expect Ride.of_friend(model).ticks() == 861 and Ride.down(model, aimed(90)).mishap == :hit_wall
  ride = Ride.down(model, aimed(21))
  expect ride.ticks() == 805 and Run.of(model, ride, 49).tea() == 49
  expect score_for(garden_wall(), 21, 49) is none and score_for(garden_wall(), 21, 50) == 50
}

test "the architect's score is the tea that the run earned, whether it was early or late" {
  signed = signed_garden_wall()
  expect Ride.down(signed.model(), signed.model().answer).ticks() == 639
  tea = signed.architects_tea
  expect (tea, two_cup_mark(tea), three_cup_mark(tea)) == (210, 168, 205)
  expect score_for(garden_wall(), 50, 240) == 222
}

test "a run can sign a model though a door would catch it if it came in level" {
  door = Design.of(models.all[6])
  ride = Ride.down(door.model(), aimed(69))
  expect ride.ticks() == 627 and Run.of(door.model(), ride, 321).verdict == :stopped(:hit_door)
  expect score_for(door, 69, 321) is none and score_for(door, 69, 305) == 305
}

test "a signed open slope isn't answered by the cycloid" {
  design = Design.of(Model { ..models.all[0], roof: 30.0, terrace: 20.0 })
  signed = Signed.of(Signing { design, ramp: aimed(60), release: 716 }) else panic("it meets")
  expect Ride.of_friend(signed.model()).ticks() == 1435 and signed.architects_tea == 716
  expect signed.model().answer == aimed(60) and not signed.model().is_answered_by_cycloid()
}

expect Title.of("") is none and Title.of("x".repeat(31)) is none
expect Title.of("x") is not none and Title.of("🛷".repeat(30)) is not none
