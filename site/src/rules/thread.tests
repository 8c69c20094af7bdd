import ./model { Door }
import ./samples { slope, swoop }

fn thread(number: Size, ramp: Ramp) -> Thread {
  Thread.of(slope, Attempt { number, ramp, release: 77 }, 0)
}

test "on the straight strip, the beads spread out as the squares do" {
  beads = beads_along(thread(1, Ramp.straight()).path)
  expect beads.size == 16
  for i, bead in beads {
    expect bead.distance_to(slope.start()).is_near(0.39473 * F64(i + 1).powi(2), 0.01)
  }
}

test "the rival is the fastest earlier thread that finished" {
  grounded = thread(1, Ramp.through(none, [(200, 10), (800, 10)]))
  shallow = thread(2, Ramp.through(none, [(500, 250)]))
  expect rival_of([grounded, shallow]) is none
  expect rival_of([grounded, shallow, thread(3, Ramp.straight()), thread(4, swoop)])?.number == 2
}

// This is the door of run.tests, which is open after 0.2 s of tea and shut after 2.2 s.
test "a thread ends at a door that caught its own release" {
  door = Door { hub: Vector(50.0, 39.0), radius: 8.0, degrees_a_second: 45.0 }
  (release, end) = each((20, 100.0), (220, 50.0))
  attempt = Attempt { number: 1, ramp: Ramp.straight(), release }
  path = Thread.of(Model { ..slope, doors: [door] }, attempt, 0).path
  expect path[path.size - 1].x.is_near(end, 8.0)
}
