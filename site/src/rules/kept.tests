// Changing an unsigned model that has been ridden. On Garden Wall, 50° hits a wall that's 19 m
// high, 45° one of 20 m, 40° one of 21 m, and every ramp here one of 28 m.
import json
import random

import ./palette { Color }
import ./samples { aimed, garden_wall, sent, signed_garden_wall }

fn Kept.ride(edit self, degrees: Int, release: Ticks) {
  (model, ramp) = (@model(), aimed(degrees))
  @bend(ramp)
  @record(ramp, Run.of(model, Ride.down(model, ramp), release))
}

fn ridden(rides: [(Int, Ticks)]) -> Kept {
  var kept = Kept(:unsigned(garden_wall()))
  for (degrees, release) in rides { kept.ride(degrees, release) }
  kept
}

fn Kept.threads(self) -> List<(Size, Ramp, Color)> {
  @notebook.attempts().map(it => (it.number, it.ramp, @notebook.color_of(it.ramp)))
}

fn Kept.numbers(self) -> List<Size> { @threads().map(it => it.0).sorted() }
fn Kept.star(self) -> (Size, Ticks?)? { @notebook.best().map(it => (it.number, it.tea)) }

// No. 1 is the best, and is no longer one of the last four.
const five_rides: List<(Int, Ticks)> = [(50, 210), (40, 180), (30, 120), (24, 80), (35, 100)]

test "the star follows the tea on the changed model, and comes back when the model does" {
  before = ridden(five_rides)
  var kept = copy before
  for (height, star) in [(12, (1, 210)), (19, (2, 180)), (22, (3, 120)), (19, (2, 180))] {
    kept.redesign(garden_wall(height: height))
    expect kept.threads() == before.threads() and kept.star() == (star.0, some(star.1))
  }

  kept.redesign(garden_wall(height: 28))
  expect kept.threads() == before.threads() and kept.star() is none and not kept.can_be_signed()
  kept.redesign(garden_wall())
  expect kept == before
}

test "a model is signed with the run that's best on it now, and only if that was offered" {
  var kept = ridden(five_rides)
  kept.redesign(garden_wall(height: 19))
  for stale in [some(210), none] { kept.sign(stale) }
  expect kept.signed() is none
  kept.sign(180)
  expect kept.architects_tea() == 180 and kept.model().answer == aimed(40)
  expect kept.numbers() == [1, 2, 3, 4, 5]
}

test "a spill becomes the best when a change lets it meet her" {
  var kept = ridden([(40, 180)])
  kept.redesign(garden_wall(height: 19))
  kept.ride(50, 210)
  expect kept.star() == (1, some(180))
  kept.redesign(garden_wall())
  expect kept.star() == (2, some(210))
}

test "on a tie, the star goes back to the run that had it" {
  var kept = ridden([(50, 205), (45, 205), (50, 205)])
  kept.redesign(garden_wall(height: 19))
  expect kept.star() == (2, some(205))
  kept.redesign(garden_wall())
  expect kept.star() == (1, some(205))
}

test "a best that a change has spilled isn't pushed out in place of the oldest of four" {
  var kept = ridden(five_rides)
  kept.redesign(garden_wall(height: each(22, 28)))

  // Neither practice on a recent ramp nor a new best makes any difference.
  if each(false, true) { kept.ride(35, 0) }
  kept.ride(33, each(0, 150))
  expect kept.numbers() == [1, 3, 4, 5, 6]
  kept.redesign(garden_wall())
  expect kept.star() == (1, some(210))
}

test "neither the starred thread nor the one that lost the star is pushed out" {
  var kept = ridden(five_rides)
  kept.redesign(garden_wall(height: 19))
  kept.ride(33, 0)
  expect kept.numbers() == [1, 2, 3, 4, 5, 6] and kept.star() == (2, some(180))
}

test "a best that's beaten by a ride isn't held, though the model has changed" {
  var kept = ridden(five_rides)
  kept.redesign(garden_wall(height: 12))
  kept.ride(55, 230)
  expect kept.numbers() == [3, 4, 5, 6] and kept.star() == (6, some(230))
}

test "the reserve only gives way to the next such run, even if it wins the star back and is beaten" {
  var kept = ridden(five_rides)
  kept.redesign(garden_wall(height: 28))
  kept.ride(33, 0)
  kept.redesign(garden_wall(height: 12))
  kept.ride(55, 230)
  expect kept.numbers() == [1, 4, 5, 6, 7] and kept.star() == (7, some(230))
}

test "the ride that ends the reserve keeps its number on the reserve's ramp, or takes its color" {
  var kept = ridden(five_rides)
  kept.redesign(garden_wall(height: 19))
  kept.ride(33, 0)
  kept.sign(180)
  (degrees, number) = each((50, 1), (28, 7))
  kept.ride(degrees, 0)
  expect kept.threads().last() == (number, aimed(degrees), 1) and kept.threads().size == 5
}

test "a signed model is saved as its signing run alone" {
  saved = "\{\"signed\":{sent}}"
  expect json.encode(Work.signed(signed_garden_wall())) == saved
  expect Kept(json.decode<Work>(saved)).architects_tea() == 210
}

type Deed = ride(ramp: u8, off: i8) | wall(u8) | terrace(i8)

fn Kept.try_ramp(edit self, which: u8, off: i8) {
  (model, degrees) = (@model(), 22 + 4 * (Int(which) % 9))
  level = Ride.of_friend(model).ticks() - Ride.down(model, aimed(degrees)).ticks()
  @ride(degrees, max(level + Int(off) / 4, 0))
}

// The ride is on a new ramp, which stalls at once, and so is no best on any model.
fn Kept.after_a_stall(self) -> Kept {
  var kept = copy self
  (model, ramp) = (@model(), Ramp.through(none, [(300, 530)]))
  kept.record(ramp, Run.of(model, Ride.down(model, ramp), 0))
  kept
}

fn expect_rides_kept(before: Kept, after: Kept) {
  expect after.threads() == before.threads() and after.notebook.draft == before.notebook.draft
  expect json.decode<Kept>(json.encode(after)) == after
  model = after.model()
  teas =
    after.notebook.attempts().map(it => Run.of(model, Ride.down(model, it.ramp), it.release).tea())
  expect after.notebook.best_tea() == teas.filter_map(it => it).max()

  // The next new ramp pushes out the same one of the last four, and neither the old star nor the
  // new.
  (was, now) = (before.after_a_stall(), after.after_a_stall())
  expect now.numbers().max() == was.numbers().max() and now.numbers().size <= 6
  expect now.notebook.recent.map(it => it.number) == was.notebook.recent.map(it => it.number)
  if after.starred_run() == before.starred_run() { expect now.numbers() == was.numbers() }
  for star in [before.star(), after.star()].filter_map(it => it) {
    expect now.numbers().has(star.0)
  }

  var undone = copy after
  undone.redesign(before.design())
  expect undone == before
}

test "among any rides, changes keep every thread, and changing back restores everything" (
  deeds: List<Deed>,
) {
  set_time_limit(120s)
  var kept = ridden(five_rides), as_ridden = copy kept
  for deed in deeds {
    var design = kept.design()
    match deed {
      :ride(which, off) => {
        kept.try_ramp(which, off)
        expect kept.numbers().size <= 6
        as_ridden = kept
        continue
      }
      :wall(height) => design = garden_wall(height: 16 + Int(height) % 13)
      :terrace(up) => design.plan.shift(:terrace, :whole, 0, up / 32)
    }

    kept.redesign(design)
    expect_rides_kept(as_ridden, kept)
  }
}

// Which runs have threads, from the rules' own words. A run is a ramp and a release.
data Ledger {
  last_ramps: List<Ramp> = [],
  starred_after_ride: (Ramp, Ticks)? = none,
  reserve: (Ramp, Ticks)? = none,
}

fn Kept.starred_run(self) -> (Ramp, Ticks)? { @notebook.best().map(it => (it.ramp, it.release)) }

fn Ledger.note_ride(edit self, before: Kept, after: Kept) {
  if @starred_after_ride is some(run) and before.starred_run() != run { @reserve = run }
  if after.signed() is not none { @reserve = none }
  @starred_after_ride = after.starred_run()
  ramp = after.notebook.draft
  ramps = @last_ramps.filter(it => it != ramp) + [ramp]
  @last_ramps = ramps[max(ramps.size - 4, 0)..]
}

fn Ledger.expect_threads_in(self, kept: Kept) {
  held = [@starred_after_ride, @reserve].filter_map(it => it)
  expect Set.of(kept.threads().map(it => it.1)) == Set.of(@last_ramps + held.map(it => it.0))
  expect Set.of(kept.threads().map(it => it.2)).size == kept.threads().size

  // Whatever model they're changed to, the player has at least what those runs earn on it.
  model = kept.model()
  for (ramp, release) in held {
    tea = Run.of(model, Ride.down(model, ramp), release).tea()
    expect (kept.notebook.best_tea() else -1) >= (tea else -1)
  }
}

test "through any rides, changes and signing, the threads are the last four, the star and the reserve" (
  seed: u64,
) {
  set_time_limit(120s)
  var rng = random.new(seed), kept = ridden([]), ledger = Ledger {}
  for step in 0..40 {
    before = copy kept
    if step == 34 {
      kept.sign(kept.notebook.best_tea())
    } else if rng.below(4) == 0 {
      kept.redesign(garden_wall(height: 16 + rng.below(13)))
    } else {
      kept.try_ramp(u8(rng.below(9)), i8(rng.below(200) - 100))
      ledger.note_ride(before, kept)
    }

    kept = json.decode<Kept>(json.encode(kept))
    ledger.expect_threads_in(kept)
    for thread in kept.threads() {
      expect before.threads().all(was => was.1 != thread.1 or was == thread)
    }
  }
}
