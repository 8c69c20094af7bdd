import ./samples { slope, swoop }

fn thread(number: Size, ramp: Ramp) -> Thread {
  Thread.of(slope, Attempt { number, ramp, release: 77 })
}

test "on the straight strip, the beads spread out as the squares do" {
  beads = beads_along(thread(1, Ramp.straight()).path)
  expect beads.size == 16
  for i, bead in beads {
    expect bead.distance_to(slope.start()).is_near(0.39473 * F64(i + 1).powi(2), 0.01)
  }
}

test "the rival is the fastest earlier thread that finished" {
  grounded = thread(1, Ramp.through(none, [(200, 10), (800, 10)]))
  shallow = thread(2, Ramp.through(none, [(500, 250)]))
  expect rival_of([grounded, shallow]) is none
  expect rival_of([grounded, shallow, thread(3, Ramp.straight()), thread(4, swoop)])?.number == 2
}
