import random

import ./models

fn dip(depth: Int) -> Ramp { Ramp.through(none, [(500, depth)]) }

fn meeting(release: Ticks) -> Run { Run { release, ticks: 600, verdict: :together } }
fn miss(release: Ticks) -> Run { Run { release, ticks: 600, verdict: :late(50) } }

test "only a longer tea that ends in a meeting is a new best" {
  var notebook = Notebook()
  notebook.record(dip(100), miss(900))
  expect notebook.best_tea() is none
  for run in [meeting(0), meeting(200), meeting(150), miss(300)] { notebook.record(dip(100), run) }
  expect notebook.best_tea() == 200
}

test "a meeting with no tea is still a score, and a tie leaves the best with the first ramp" {
  var notebook = Notebook()
  for depth in [100, 101] { notebook.record(dip(depth), meeting(0)) }
  expect notebook.best() == Attempt { number: 1, ramp: dip(100), release: 0, tea: 0 }
}

test "a ramp's attempt has its latest release, except while it has the best" {
  var notebook = Notebook()
  for run in [meeting(200), miss(300)] { notebook.record(dip(100), run) }
  expect notebook.attempts().map(it => (it.number, it.release)) == [(1, 200)]
  notebook.record(dip(101), meeting(201))
  expect notebook.attempts().map(it => (it.number, it.release)) == [(1, 300), (2, 201)]
}

test "a notebook that's saved reads back the same" (tries: List<(u8, Run)>) {
  var notebook = Notebook()
  for (depth, run) in tries {
    notebook.draft = dip(100 + Int(depth))
    notebook.record(dip(100 + Int(depth) % 8), run)
  }

  expect json.try_decode<Notebook>(json.encode(notebook)) == notebook
}

test "the last four ramps are kept, and the best, and a ramp that's ridden again keeps its number" {
  var notebook = Notebook()
  notebook.record(dip(100), meeting(200))
  for depth in [102, 103, 104, 105, 106, 104, 104] { notebook.record(dip(depth), miss(300)) }
  expect notebook.attempts().map(it => it.number) == [1, 3, 5, 6, 4]
}

test "threads all differ in color, and keep it through every try and reload" (seed: u64) {
  var rng = random.new(seed), notebook = Notebook()
  for _ in 0..30 {
    before = Map.of(notebook.attempts(), it => (it.ramp, notebook.color_of(it.ramp)))
    run = if rng.below(4) == 0 { meeting(rng.below(200)) } else { miss(300) }
    notebook.record(dip(100 + rng.below(9)), run)
    notebook = json.decode<Notebook>(json.encode(notebook))
    after = Map.of(notebook.attempts(), it => (it.ramp, notebook.color_of(it.ramp)))
    expect Set.of(after.values()).size == notebook.attempts().size
    expect after.all((ramp, color) => not before.has(ramp) or before[ramp] == color)
  }
}

const open_slope = models.all[0]
const knob_alone = Ramp.through(90, [])
const one_pin = Ramp.through(85, [(300, 60)])

fn Notebook.ride(edit self, ramp: Ramp, release: Ticks) {
  @record(ramp, Run.of(open_slope, Ride.down(open_slope, ramp), release))
}

test "the best goes by the tea, and not by the release" {
  var notebook = Notebook()
  for release in [210, 211, 231] { notebook.ride(one_pin, release) }
  expect notebook.best() == Attempt { number: 1, ramp: one_pin, release: 211, tea: 211 }
  notebook.ride(open_slope.answer, 216)
  expect notebook.best()?.number == 2 and notebook.best_tea() == 216
}

// An attempt as it was saved when lateness counted.
data OldAttempt { number: Size, ramp: Ramp, release: Ticks }
OldAttempt is Json

fn OldAttempt.new(number: Size, ramp: Ramp, release: Ticks) -> OldAttempt {
  OldAttempt { number, ramp, release }
}

fn opened(best: OldAttempt, recent: List<OldAttempt>) -> Notebook {
  saved = "\{\"best\":{json.encode(best)},\"recent\":{json.encode(recent)}}"
  var notebook = json.decode<Notebook>(saved)
  notebook.bring_up_to_date(open_slope)
  notebook
}

test "an old save's best is scored again, and keeps the star on a tie" {
  notebook = opened(OldAttempt(1, one_pin, 231), [OldAttempt(1, one_pin, 211)])
  expect notebook.best()?.release == 231 and notebook.best_tea() == 211
}

test "the ride that takes an old save's star keeps it after a miss on the same ramp" {
  late = OldAttempt(1, knob_alone, 226)
  var notebook = opened(late, [late, OldAttempt(2, open_slope.answer, 216)])
  notebook.ride(open_slope.answer, 0)
  expect notebook.best_tea() == 216 and notebook.attempts().map(it => it.release) == [226, 216]
}

test "an old best that loses its star keeps its thread, until a fifth ramp is ridden" {
  level = OldAttempt(3, open_slope.answer, 216)
  misses = [4, 6, 7].map(it => OldAttempt(it, dip(100 + it), 0))
  var notebook = opened(OldAttempt(1, knob_alone, 226), [level] + misses)
  expect notebook.best()?.number == 3
  notebook.ride(dip(104), 0)
  notebook = json.decode<Notebook>(json.encode(notebook))
  notebook.bring_up_to_date(open_slope)
  expect notebook.attempts().map(it => it.number) == [1, 3, 6, 7, 4]
  expect notebook.attempts().map(it => notebook.color_of(it.ramp)) == [1, 3, 0, 2, 4]

  (ramp, number) = each((dip(108), 8), (knob_alone, 1))
  notebook.ride(ramp, 0)
  expect notebook.attempts().map(it => it.number) == [3, 6, 7, 4, number]
}
