import json

import ./model { Door }
import ./models
import ./ramp { Ramp }
import ./samples { Bending, slope, swoop }
import ./vector { Vector }

test "the sledges are together for a fifth of a second either way" {
  ride = Ride.down(slope, swoop)
  level = 818 - ride.ticks()
  expect level_release(slope, ride) == level
  expect Run.of(slope, ride, level - 21).verdict == :early(21)
  expect Run.of(slope, ride, level - 20).tea() == level - 20
  expect Run.of(slope, ride, level + 20).tea() == level
  expect Run.of(slope, ride, level + 21).verdict == :late(21)
}

fn run_on_open_slope(ramp: Ramp, release: Ticks) -> Run {
  Run.of(models.all[0], Ride.down(models.all[0], ramp), release)
}

test "lateness earns no tea" {
  knob_alone = Ramp.through(90, [])
  for (release, tea) in [(200, 200), (206, 206), (226, 206)] {
    expect run_on_open_slope(knob_alone, release).tea() == tea
  }

  missed = run_on_open_slope(knob_alone, 227)
  expect missed.verdict == :late(21) and missed.tea() is none
}

test "a ride that saves nothing on hers can meet her, but has no tea" {
  expect run_on_open_slope(Ramp.straight(), 20).tea() == 0
  slower = run_on_open_slope(Ramp.through(19, []), each(0, 10))
  expect slower.ticks == 809 and slower.tea() == 0
}

test "a sledge that doesn't finish earns no tea, whenever it leaves" (release: Ticks) {
  ride = Ride.down(slope, Ramp.through(none, [(200, 10), (800, 10)]))
  expect Run.of(slope, ride, release).verdict == :stopped(:grounded)
  expect level_release(slope, ride) is none
}

test "no release brings in a ride that's slower than hers" {
  ride = Ride.down(slope, Ramp.through(none, [(500, 330)]))
  expect ride.mishap is none and level_release(slope, ride) is none
}

// The straight strip passes under this hub 5.8 s after the release. The door lies level when the
// clock says 6 s, and hangs across the strip when it says 8 s.
test "a door keeps turning while the tea is sipped" {
  door = Door { hub: Vector(50.0, 39.0), radius: 8.0, degrees_a_second: 45.0 }
  lobby = Model { ..slope, doors: [door] }
  ride = Ride.down(lobby, Ramp.straight())
  expect Run.of(lobby, ride, 20).verdict == :together
  blocked = Run.of(lobby, ride, 220)
  expect blocked.verdict == :stopped(:hit_door) and 540 < blocked.ticks < 580
}

// The straight strip passes through (50, 31). This door stands still, with its lower tip square
// above that place.
test "a door catches the top of the rider's head, 3.2 m above the strip" {
  (height, is_caught) = each((3.19, true), (3.21, false))
  tip = Vector(50.0, 31.0) + Vector(34.0, 100.0).unit() * height
  door = Door { hub: tip + Vector(0.0, 5.0), radius: 5.0, degrees_a_second: 0.0 }
  var doors = List.filled(2, Door { ..door, hub: Vector(20.0, 10.0) })
  doors.insert(each(0..=2), door)
  lobby = Model { ..slope, doors }
  verdict = Run.of(lobby, Ride.down(lobby, Ramp.straight()), 0).verdict
  expect verdict == if is_caught { Verdict.stopped(:hit_door) } else { :together }
}

test "each of The Grand Hotel's doors catches a sledge that comes at the wrong moment" {
  (release, hub) = each((0, 27.0), (250, 81.0))
  hotel = models.all[7]
  ride = Ride.down(hotel, Ramp.through(77, [(303, 217), (520, 165), (663, 95)]))
  caught = Run.of(hotel, ride, release)
  expect ride.mishap is none and caught.verdict == :stopped(:hit_door)
  expect ride.poses[caught.ticks].center().x.is_near(hub, 11.6)
}

test "the same ramp and release give the same run, even after saving" (
  bending: Bending,
  release: Ticks,
) {
  first = Ride.down(slope, bending.ramp())
  second = Ride.down(slope, json.decode<Ramp>(json.encode(bending.ramp())))
  expect first == second and Run.of(slope, first, release) == Run.of(slope, second, release)
}

test "a ride that's a little slower than hers still has releases that meet" {
  ride = Ride.down(slope, Ramp.through(none, [(500, 315)]))
  expect 818 < ride.ticks() < 838
  expect meeting_releases(slope, ride) == Releases { first: 0, last: 838 - ride.ticks() }
}
