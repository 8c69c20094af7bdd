import ./samples { slope, swoop }

test "the run is the same however the frames fall, and ends once" (frames: List<u8>) {
  ride = Ride.down(slope, swoop)
  var round = Round.pushed_off(), endings = List<Run>()
  _ = round.advance(2250, 818)
  round.let_go(slope, ride)
  for frame in frames.map(it => u16(it) * 4) + [9000, 9000] {
    round.let_go(slope, ride)
    if round.advance(frame, 818) is some(ended) { endings.push(ended) }
  }

  expect endings == [Run { release: 225, ticks: ride.ticks(), verdict: :together }]
  expect round.lingered() == 225
}

test "the tea is all the time that has gone by, however short the frames" {
  frame: u16 = each(1, 7, 16, 17, 250)
  var round = Round.pushed_off()
  for _ in 0..2259 / Int(frame) { _ = round.advance(frame, 818) }
  _ = round.advance(2259 % frame, 818)
  round.let_go(slope, Ride.down(slope, swoop))
  expect round.run()?.release == 225
}

test "they have only met once a run has ended with them together" {
  (milliseconds, meets) = each((u16(1000), false), (u16(2250), true), (u16(4000), false))
  var round = Round.pushed_off()
  _ = round.advance(milliseconds, 818)
  round.let_go(slope, Ride.down(slope, swoop))
  expect not round.has_met()
  _ = round.advance(9000, 818)
  expect round.has_met() == meets
}

test "the verdict waits for the end of the ride" {
  ride = Ride.down(slope, swoop)
  var round = Round.pushed_off()
  _ = round.advance(1000, 818)
  round.let_go(slope, ride)
  expect round.advance(u16(ride.ticks() * 10 - 1), 818) is none
  expect round.advance(1, 818) is not none
}

test "the clock stands still until she pushes off" {
  var round = Round()
  round.let_go(slope, Ride.down(slope, swoop))
  expect round.advance(5000, 818) is none and round == Round()
}

test "she waits a second at the finish for someone who never leaves" {
  var round = Round.pushed_off()
  _ = round.advance(9180, 818)
  expect round.phase == :sipping
  _ = round.advance(10, 818)
  expect round.phase == :never_left
}
