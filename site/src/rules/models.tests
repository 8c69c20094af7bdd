import random

import ./cycloid { Cycloid }
import ./gravity { descend }
import ./ramp { Pin }
import ./referee { Trial, steps_per_tick }
import ./ride { Ride }
import ./run { Run, architects_tea, level_release }
import ./strip { pin_near }
import ./ticks { ticks_in }

expect Set.of(all.map(model => model.id)).size == all.size
expect all.filter(model => model.is_open_slope()) == [open_slope, high_terrace]

// The claims and the tests of solidity take these for granted.
test "every model is built on the board, with a roof no higher than 48 m" {
  for model in all {
    expect 0.0 < model.terrace < model.roof <= 48.0
    expect model.blocks.all(
      it => 0.0 < it.left < it.right < 100.0 and 0.0 <= it.bottom < it.top < 100.0
    )
    expect model.gaps.all(it => 0.0 < it.left and it.left + 2.0 < it.right < 100.0)
    expect model.doors.all(it => it.radius * it.degrees_a_second.abs().to_radians() < 4.0)
  }
}

test "every model has a meeting, for every release within the leeway" {
  model = each(all)
  ride = Ride.down(model, model.answer)
  level = level_release(model, ride) else panic("the answer doesn't finish")
  expect level > 200
  for release in level - 20..=level + 20 {
    expect Run.of(model, ride, release).tea() == min(release, level)
  }
}

test "each architect's ride keeps within 10 cm and half a tick of the smooth curve's" {
  model = each(all)
  trial = Trial.of(model, model.answer)
  expect trial.seconds().is_near(descend(model.planks(model.answer)).seconds(), 0.005)
  ride = Ride.down(model, model.answer)
  for tick in 0..ride.ticks() {
    expect ride.poses[tick].at.distance_to(trial.path[tick * steps_per_tick]) < 0.1
  }
}

test "on the smooth curve, the architect clears every wall, bank and door by 30 cm" {
  model = each(all)
  trial = Trial.of(model, model.answer)
  expect trial.gets_across and trial.wall_room > 0.3 and trial.jump_room > 0.3
  level = architects_tea(model)
  for release in level - 20..=level + 20 { expect trial.door_room(model, release) > 0.3 }
}

// How far a hand may be out: in degrees at the knob, and in decimeters both ways at each pin.
data Hand { degrees: Int, decimeters: Int }

const tracing = Hand { degrees: 1, decimeters: 2 }

// There's a slip for the aim and then two for each pin, from -1 to 1 of the hand's greatest.
fn Hand.copy_of(self, ramp: Ramp, slips: [F64]) -> Ramp {
  aim = (ramp.aim else panic("it isn't aimed")) + share(slips[0], @degrees)
  Ramp.through(aim, List.filled_by(ramp.pins.size, i => {
    (across, up) = (share(slips[2 * i + 1], @decimeters), share(slips[2 * i + 2], @decimeters))
    (ramp.pins[i].x + across, ramp.pins[i].y + up)
  }))
}

fn share(slip: F64, greatest: Int) -> Int { (slip * F64(greatest)).round().to_int_clamped() }

// Every way of making the greatest slip everywhere at once.
fn Hand.worst_copies_of(self, ramp: Ramp) -> List<Ramp> {
  count = 2 * ramp.pins.size + 1
  List.filled_by(1 << count, bits => {
    @copy_of(ramp, List.filled_by(count, i => if ((bits >> i) & 1) == 0 { -1.0 } else { 1.0 }))
  })
}

fn Hand.random_copy_of(self, ramp: Ramp, seed: u64) -> Ramp {
  var rng = random.new(seed)
  @copy_of(
    ramp,
    List.filled_by(2 * ramp.pins.size + 1, _ => (rng.float() * 3.0 - 1.5).clamp(-1.0, 1.0)),
  )
}

fn meets_early_and_late(model: Model, ramp: Ramp) -> Bool {
  ride = Ride.down(model, ramp)
  level = level_release(model, ride) else return false
  [level - 20, level, level + 20].all(release => Run.of(model, ride, release).verdict == :together)
}

test "the architect's line still makes the meeting if it's traced 20 cm and 1° out" {
  set_time_limit(120s)
  model = each(all)
  for ramp in tracing.worst_copies_of(model.answer) { expect meets_early_and_late(model, ramp) }
}

test "and on the smooth curve, such a tracing has 5 cm to spare everywhere" (seed: u64) {
  set_time_limit(120s)
  model = each(all)
  expect_room_to_spare(model, tracing.random_copy_of(model.answer, seed))
}

fn expect_room_to_spare(model: Model, ramp: Ramp) {
  expect meets_early_and_late(model, ramp)
  trial = Trial.of(model, ramp)
  expect trial.gets_across and trial.wall_room > 0.05 and trial.jump_room > 0.05
  level = Ride.of_friend(model).ticks() - ticks_in(trial.seconds())
  for release in [level - 20, level, level + 20] { expect trial.door_room(model, release) > 0.05 }
}

const freehand = Hand { degrees: 3, decimeters: 5 }

// One for each model, in order. Most give up some tea for room.
const roomy_ramps: List<Ramp> = [
  open_slope.answer,
  high_terrace.answer,
  Ramp.through(85, [(40, 331), (237, 87), (523, 130)]),
  Ramp.through(83, [(108, 172), (431, 177), (629, 145), (911, 133)]),
  Ramp.through(80, [(263, 162), (474, 198), (580, 200), (833, 145)]),
  Ramp.through(86, [(283, 256), (553, 37), (702, 104), (861, 113)]),
  Ramp.through(84, [(161, 181), (412, 15), (664, 113)]),
  Ramp.through(86, [(135, 294), (496, 206), (720, 84)]),
]

test "every model has a two-cup meeting for a hand that's 50 cm and 3° out" {
  set_time_limit(120s)
  index = each(0..all.size)
  model = all[index]
  two_cups = architects_tea(model) * 4 / 5
  for ramp in freehand.worst_copies_of(roomy_ramps[index]) {
    expect meets_early_and_late(model, ramp)
    expect level_release(model, Ride.down(model, ramp)) is some(tea) and tea >= two_cups
  }
}

test "and on the smooth curve, that hand has 5 cm to spare too" (seed: u64) {
  set_time_limit(120s)
  index = each(0..all.size)
  expect_room_to_spare(all[index], freehand.random_copy_of(roomy_ramps[index], seed))
}

test "on an open slope, the strip can be bent to tie with the cycloid" {
  model = each(open_slope, high_terrace)
  fastest = Cycloid.between(model.start(), model.finish())
  ride = Ride.down(model, model.answer)
  expect ride.ticks() == ticks_in(fastest.seconds())
  expect ride.poses.any(pose => pose.at.y < model.terrace - 5.0)
}

test "nudging the best ramp never beats the cycloid" (nudges: List<(u8, i8, i8)>, turn: u8) {
  model = each(open_slope, high_terrace)
  var ramp = copy model.answer
  ramp.set_aim(80 + Int(turn) % 11)
  for (which, across, up) in nudges {
    index = Int(which) % ramp.pins.size
    pin = ramp.pins[index]
    ramp.move_pin(index, Pin.nearest(pin.x + Int(across) % 8, pin.y + Int(up) % 8))
  }

  descent = descend(model.planks(ramp))
  if descent.ending == :reached_end {
    expect descent.seconds() > Cycloid.between(model.start(), model.finish()).seconds()
  }
}

test "on every later model, something is in the way of the cycloid" {
  model = each(all.filter(it => not it.is_open_slope()))
  var ramp = Ramp.through(85, [])
  for point in Cycloid.between(model.start(), model.finish()).points(6)[1..6] {
    _ = ramp.add_pin(pin_near(point))
  }

  ride = Ride.down(model, ramp)
  expect Run.of(model, ride, level_release(model, ride) else 0).verdict is :stopped(_)
}
