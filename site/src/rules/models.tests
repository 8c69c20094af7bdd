import ./cycloid { Cycloid }
import ./gravity { descend }
import ./ramp { Pin }
import ./referee { Trial, steps_per_tick }
import ./ride { Ride }
import ./run { Run, level_release }
import ./strip { pin_near }
import ./ticks { ticks_in }

expect Set.of(all.map(model => model.id)).size == all.size
expect all.filter(model => model.is_open_slope()) == [open_slope, high_terrace]

test "every model has a meeting, for every release within the leeway" {
  model = each(all)
  ride = Ride.down(model, model.answer)
  level = level_release(model, ride) else panic("the answer doesn't finish")
  expect level > 200
  for release in level - 20..=level + 20 { expect Run.of(model, ride, release).tea() == release }
}

test "each architect's ride keeps within 10 cm and half a tick of the smooth curve's" {
  model = each(all)
  trial = Trial.of(model, model.answer)
  expect trial.seconds().is_near(descend(model.planks(model.answer)).seconds(), 0.005)
  ride = Ride.down(model, model.answer)
  for tick in 0..ride.ticks() {
    expect ride.poses[tick].at.distance_to(trial.path[tick * steps_per_tick]) < 0.1
  }
}

test "on an open slope, the strip can be bent to tie with the cycloid" {
  model = each(open_slope, high_terrace)
  fastest = Cycloid.between(model.start(), model.finish())
  ride = Ride.down(model, model.answer)
  expect ride.ticks() == ticks_in(fastest.seconds())
  expect ride.poses.any(pose => pose.at.y < model.terrace - 5.0)
}

test "nudging the best ramp never beats the cycloid" (nudges: List<(u8, i8, i8)>, turn: u8) {
  model = each(open_slope, high_terrace)
  var ramp = copy model.answer
  ramp.set_aim(80 + Int(turn) % 11)
  for (which, across, up) in nudges {
    index = Int(which) % ramp.pins.size
    pin = ramp.pins[index]
    ramp.move_pin(index, Pin.nearest(pin.x + Int(across) % 8, pin.y + Int(up) % 8))
  }

  descent = descend(model.planks(ramp))
  if descent.ending == :reached_end {
    expect descent.seconds() > Cycloid.between(model.start(), model.finish()).seconds()
  }
}

test "on every later model, something is in the way of the cycloid" {
  model = each(all.filter(it => not it.is_open_slope()))
  var ramp = Ramp.through(85, [])
  for point in Cycloid.between(model.start(), model.finish()).points(6)[1..6] {
    _ = ramp.add_pin(pin_near(point))
  }

  ride = Ride.down(model, ramp)
  expect Run.of(model, ride, level_release(model, ride) else 0).verdict is :stopped(_)
}
