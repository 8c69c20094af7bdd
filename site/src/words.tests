import ./rules/models
import ./rules/ramp { Ramp }

test "a sledge that's still racing downhill after 30 s is told that its time ran out" {
  terrace = models.all[1]
  ride = Ride.down(terrace, Ramp.through(10, [(708, 440)]))
  last = ride.poses[3000]
  expect last.speed > 10.0 and last.heading.y < 0.0
  expect verdict_caption(Run.of(terrace, ride, 0)).headline == "Out of time"
}
