import colors
import json
import test_tabs { BrowserTab, TestColor, css, wait }

import ./drawing/threads { yarn_of }
import ./rules/model { Model }
import ./rules/models
import ./rules/notebook { Notebook }
import ./rules/ramp { Ramp }
import ./rules/ride { Ride }
import ./rules/run { Run }
import ./rules/thread { beads_along }
import ./testing/player { bend_swoop, linger, linger_exactly, open_model, pull }
import ./testing/reading {
  best, caption, color_at, cups_earned, headline, listed, listed_colors, strip_label, timer,
}
import ./testing/saving { open_game, open_saved, open_with_answer }

with test_tabs

const first_thread = TestColor { r: 224, g: 17, b: 157, a: 255 }

test "old attempts stay as beaded threads, outlast a reload, and can be bent again" {
  set_time_limit(120s)
  tab = open_game()
  expect listed(tab) == ["Her ride 8.00 s"]
  linger(tab, 200ms)
  wait(8200ms)
  bend_swoop(tab)
  linger(tab, 0s)
  wait(6s)
  tab.reload()
  wait(200ms)
  expect listed(tab) == ["Her ride 8.00 s", "No. 1: 8.00 s ★", "No. 2: 5.84 s"]

  // After 5.5 s, the first sledge had gone 50.26 m down the straight strip.
  expect color_at(tab, (47.29, 30.98)) == first_thread
  expect color_at(tab, (45.0, 32.3)).a == 0
  expect strip_label(tab) == "Your strip, aimed 82° down, with 1 pin"
  tab.click("No. 1: 8.00 s ★")
  expect strip_label(tab) == "Your strip, aimed 20° down, with 0 pins"
}

test "each model has its own strip and threads, and a ride that's called off leaves none" {
  tab = open_game()
  linger(tab, 200ms)
  tab.click("Back to the roof")
  pull(tab, (50.0, 30.0), (30.0, 53.0))
  linger(tab, 200ms)
  wait(200ms)
  expect headline(tab) == "Out of puff"
  open_model(tab, 2)
  tab.reload()
  expect listed(tab) == ["Her ride 12.19 s"] and strip_label(tab).ends_with("0 pins")
  open_model(tab, 1)
  expect listed(tab) == ["Her ride 8.00 s", "No. 1: spilled"]
    and strip_label(tab).ends_with("1 pin")
}

test "two tabs that ride at once both keep their threads" {
  set_time_limit(120s)
  (first, second) = (open_game(), open_game())
  bend_swoop(second)
  linger(first, 400ms)
  linger(second, 400ms)
  wait(8s)
  expect listed(first) == ["Her ride 8.00 s", "No. 1: 5.84 s", "No. 2: 8.00 s"]
  expect listed(second) == listed(first)
}

test "the game opens afresh if what's saved can't be read" {
  damaged = `{"open-slope":{"draft":{"pins":[{"x":-5,"y":9000}]}}}`
  tab = open_saved("notebooks", damaged, on_model: "demolished")
  expect headline(tab) == "The Open Slope" and strip_label(tab).ends_with("0 pins")
}

fn colors_around(tab: BrowserTab, x: F64, y: F64) -> List<TestColor> {
  List.filled_by(11, i => color_at(tab, (x + F64(i - 5) / 10.0, y))).filter(it => it.a > 100)
}

// After 1 s a cycloid is 0.9 m across to her 1.6, and after 4 s it's 49 m across to her 25.
test "a tie is red where the ride trailed hers, and green where it led" {
  set_time_limit(120s)
  tab = open_game()
  bend_swoop(tab)
  linger(tab, 0s)
  wait(6200ms)
  expect colors_around(tab, 3.7, 48.5).any(it => it.r > 200 and it.g < 60)
  expect colors_around(tab, 34.5, 30.0).any(it => it.g > 130 and it.r < 40)
}

// No. 1 is straight, No. 2 is faster, and No. 3 is the latest.
fn open_with_three_threads() -> BrowserTab {
  tab = open_game()
  var notebook = Notebook()
  for ramp in [Ramp.straight(), Ramp.through(85, [(300, 60)]), Ramp.through(82, [(798, 60)])] {
    notebook.record(ramp, Run { release: 0, ticks: 0, verdict: :early(99) })
  }

  tab.store(:local, "notebooks", "\{\"open-slope\":{json.encode(notebook)}}")
  tab
}

// This looks for the tie between the beads at 4 s.
fn is_tied_to_straight(tab: BrowserTab) -> Bool {
  wait(200ms)
  colors_around(tab, 37.0, 23.2).any(it => it.g > 130 and it.r < 40)
}

test "the keyboard can pick a thread to compare the latest with" {
  set_time_limit(120s)
  tab = open_with_three_threads()
  expect not is_tied_to_straight(tab)
  tab.focus("No. 1: 8.00 s")
  expect is_tied_to_straight(tab)
}

fn is_tied_to_fastest(tab: BrowserTab) -> Bool {
  wait(200ms)
  colors_around(tab, 47.7, 4.5).any(it => it.g > 130 and it.r < 40)
}

test "the ties follow the pointer and the focus alike, and go back to the fastest afterward" {
  set_time_limit(120s)
  tab = open_with_three_threads()
  has_mouse = each(true, false)
  (first, second, latest) = ("No. 1: 8.00 s", "No. 2: 5.89 s", "No. 3: 5.84 s")
  for target in [first, second, first, latest, first, "Sound"] {
    if has_mouse { tab.hover(target) } else { tab.focus(target) }
    expect is_tied_to_straight(tab) == (target == first)
    expect is_tied_to_fastest(tab) == (target != first)

    // A round disables the threads' buttons.
    for key in ["space", "escape", "escape"] { tab.press(key) }
  }
}

// The doorway is at 56 m, and this looks over the last 3 m before the finish.
fn has_thread_at_finish(tab: BrowserTab) -> Bool {
  wait(200ms)
  path = Ride.down(models.all[6], Ramp.through(66, [])).path().filter(it => it.x > 97.0)
  path.map(it => color_at(tab, (it.x, it.y))).any(it => it.b > it.g + 20 and it.r > it.g + 20)
}

test "a later spill on the best ramp leaves its thread whole" {
  set_time_limit(120s)
  tab = open_with_answer(Model { ..models.all[6], answer: Ramp.through(66, []) })
  linger(tab, 3200ms)
  wait(6600ms)
  expect headline(tab) == "Together, after 3.18 s of tea"
  expect caption(tab).contains("0.02 s behind her")
  linger(tab, 3600ms)
  wait(5s)
  expect headline(tab) == "Caught by the door"
  for _ in 0..2 {
    expect listed(tab) == ["Her ride 9.48 s", "No. 1: 6.30 s ★"] and has_thread_at_finish(tab)
    expect best(tab) == "best 3.18 s" and cups_earned(tab) == "2 cups"
    tab.reload()
  }
}

test "the seventh ramp doesn't share the color of a first that's still the best" {
  set_time_limit(5m)
  tab = open_with_answer(Model { ..models.all[0], answer: Ramp.through(80, []) })
  linger_exactly(tab, 2080ms)
  expect timer(tab) == "2.08 s"
  wait(6200ms)
  var first_seen = Map.of(listed_colors(tab), it => it)
  tab.press("n")
  for degrees in [10, 5, 5, 10, 10, 10] {
    tab.focus(css("#scene"))
    for _ in 0..degrees { tab.press("up") }
    linger(tab, 0s)
    wait(7600ms)
    shown = listed_colors(tab)
    expect Set.of(shown.map(it => it.1)).size == shown.size
    for (name, color) in shown { expect first_seen.get_or_insert(name, color) == color }
  }

  tab.reload()
  expect listed(tab).size == 6
  for i, (number, aim) in [(1, 80), (4, 60), (5, 50), (6, 40), (7, 30)] {
    (name, color) = listed_colors(tab)[i]
    expect name.starts_with("No. {number}:") and color == first_seen[name]
    tab.focus(name)
    wait(200ms)
    bead = beads_along(Ride.down(models.all[0], Ramp.through(aim, [])).path())[6]
    drawn = color_at(tab, (bead.x, bead.y))
    expect color.contains("rgb({drawn.r}, {drawn.g}, {drawn.b})")
  }
}

test "an old save's colors go by their numbers, apart from one of two that would be the same" {
  tab = open_saved(
    "notebooks",
    """
      \{"open-slope": \{"best": \{"number": 1, "ramp": \{"aim": 80}, "release": 208}, "recent": [
        \{"number": 7, "ramp": \{"aim": 30}, "release": 0},
        \{"number": 6, "ramp": \{"aim": 40}, "release": 0}]}}
      """,
  )
  expect listed_colors(tab) == [
    ("No. 1: 5.92 s ★", "background-color: rgb(224, 17, 157);"),
    ("No. 6: 6.58 s", "background-color: rgb(23, 23, 28);"),
    ("No. 7: 7.10 s", "background-color: rgb(26, 63, 224);"),
  ]
}

test "an old save's star moves to the ride that now has the most tea, and stays there" {
  set_time_limit(120s)
  late = `{"number":1,"ramp":{"aim":90,"pins":[]},"release":226}`
  level = "\{\"number\":2,\"ramp\":{json.encode(models.all[0].answer)},\"release\":216}"
  saved = "\{\"draft\":\{\"aim\":77},\"recent\":[{late},{level}],\"best\":{late}}"
  tab = open_saved("notebooks", "\{\"open-slope\":{saved}}")
  expect listed(tab) == ["Her ride 8.00 s", "No. 1: 5.94 s", "No. 2: 5.84 s ★"]
  expect best(tab) == "best 2.16 s" and strip_label(tab).contains("77°")
  expect cups_earned(tab) == "3 cups"
  for x in [30.0, 31.0, 32.0, 33.0] {
    tab.click("Straighten")
    pull(tab, (50.0, 30.0), (x, 53.0))
    linger(tab, 0s)
    wait(400ms)
  }

  tab.reload()
  expect listed(tab)[1..] == ["No. 2: 5.84 s ★"] + [3, 4, 5, 6].map(it => "No. {it}: spilled")
  expect best(tab) == "best 2.16 s"
}

// The strip is straight, so the thread lies along its edge. There's no bead from 89 to 100 m.
test "a thread of any color shows along the strip's edge, between its beads" {
  set_time_limit(120s)
  tab = open_game()
  for number in 1..=6 {
    attempt = "\{\"number\":{number},\"ramp\":\{},\"release\":0}"
    tab.store(:local, "notebooks", "\{\"open-slope\":\{\"recent\":[{attempt}]}}")
    wait(200ms)
    yarn = colors.parse(yarn_of(number % 6).color) else panic("it isn't a color")
    seen = List.filled_by(8, i => 92.0 + F64(i) / 5.0).map(x => color_at(tab, (x, 48.0 - 0.36 * x)))
    expect seen.any(it => {
      (it.r - yarn.red()).abs() + (it.g - yarn.green()).abs() + (it.b - yarn.blue()).abs() < 40
    })
  }
}
