import json

import ./model { Door }
import ./ramp { Ramp }
import ./samples { Bending, slope, swoop }
import ./vector { Vector }

test "the sledges are together for a fifth of a second either way" {
  ride = Ride.down(slope, swoop)
  level = 818 - ride.ticks()
  expect level_release(slope, ride) == level
  expect Run.of(slope, ride, level - 21).verdict == :early(21)
  expect Run.of(slope, ride, level - 20).tea() == level - 20
  expect Run.of(slope, ride, level + 20).tea() == level + 20
  expect Run.of(slope, ride, level + 21).verdict == :late(21)
}

test "a sledge that doesn't finish earns no tea, whenever it leaves" (release: Ticks) {
  ride = Ride.down(slope, Ramp.through(none, [(200, 10), (800, 10)]))
  expect Run.of(slope, ride, release).verdict == :stopped(:grounded)
  expect level_release(slope, ride) is none
}

// The straight strip passes under this hub 5.8 s after the release. The door lies level when the
// clock says 6 s, and hangs across the strip when it says 8 s.
test "a door keeps turning while the tea is sipped" {
  door = Door { hub: Vector(50.0, 39.0), radius: 8.0, degrees_a_second: 45.0 }
  lobby = Model { ..slope, doors: [door] }
  ride = Ride.down(lobby, Ramp.straight())
  expect Run.of(lobby, ride, 20).verdict == :together
  blocked = Run.of(lobby, ride, 220)
  expect blocked.verdict == :stopped(:hit_door) and 540 < blocked.ticks < 580
}

test "the same ramp and release give the same run, even after saving" (
  bending: Bending,
  release: Ticks,
) {
  first = Ride.down(slope, bending.ramp())
  second = Ride.down(slope, json.decode<Ramp>(json.encode(bending.ramp())))
  expect first == second and Run.of(slope, first, release) == Run.of(slope, second, release)
}
