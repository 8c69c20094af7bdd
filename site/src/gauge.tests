import test_tabs { BrowserTab, css, wait }

import ./rules/model { Model }
import ./rules/models
import ./rules/ramp { Ramp }
import ./testing/player { bend_swoop, linger }
import ./testing/reading { best, cups_earned, do_marks_overlap, headline, marks }
import ./testing/saving { open_game, open_with_answer }

with test_tabs

// On the first model, a full gauge is the architect's 2.16 s and one more.
fn covers(tab: BrowserTab, part: Str, from: F64, to: F64, seconds: F64 = 3.16) -> Bool {
  (whole, box) = (tab.bounding_box(css(".gauge")), tab.bounding_box(css(part)))
  scale = seconds / whole.width
  ((box.x - whole.x) * scale).is_near(from, 0.01) and (box.width * scale).is_near(to - from, 0.01)
}

test "the gauge shows when to let go, once the ramp has been ridden" {
  set_time_limit(120s)
  tab = open_game()
  bend_swoop(tab)
  expect marks(tab) == ["1.72 s", "2.11 s"] and tab.count(css(".band")) == 0
  linger(tab, 1s)
  wait(6s)
  expect covers(tab, ".poured", 0.0, 1.0) and covers(tab, ".band", 1.96, 2.36)
  expect tab.texts(css(".band")) == ["let go here"]
  expect cups_earned(tab) == "0 cups" and best(tab) == "of tea"
  tab.click("Straighten")
  expect tab.texts(css(".band")) == ["for No. 1"] and covers(tab, ".band", 1.96, 2.36)
}

test "a meeting sets the best score, earns cups and leads on to the next model" {
  set_time_limit(120s)
  tab = open_game()
  bend_swoop(tab)
  linger(tab, 2s)
  wait(6s)
  expect cups_earned(tab) == "2 cups" and best(tab) == "best 2.00 s"
  tab.click("On to The High Terrace →")
  expect headline(tab) == "The High Terrace" and cups_earned(tab) == "0 cups"
}

test "a meeting with no tea earns no cup" {
  set_time_limit(120s)
  tab = open_game()
  linger(tab, 200ms)
  wait(8200ms)
  expect headline(tab) == "Together, after 0.00 s of tea" and cups_earned(tab) == "0 cups"
}

test "the help gives the same marks as the gauge" {
  tab = open_game()
  tab.click("How to play")
  expect tab.has_text(css(".help"), "Here the marks are at 1.72 s and 2.11 s.")
}

// They're closest on the first model.
test "the marks don't run into each other" {
  tab = open_game()
  for (width, height) in [(360, 700), (390, 844), (844, 390), (1088, 700), (1280, 800)] {
    tab.resize(width, height)
    expect not do_marks_overlap(tab)
  }
}

// These two ramps come in level after 3.18 s and 3.22 s of tea.
test "the gauge leaves out the releases that a door would catch" {
  set_time_limit(120s)
  (aim, from, to) = each((66, 2.98, 3.22), (72, 3.02, 3.05))
  tab = open_with_answer(Model { ..models.all[6], answer: Ramp.through(aim, []) })
  linger(tab, 3400ms)
  wait(5s)
  expect headline(tab) == "Caught by the door" and tab.texts(css(".band")) == ["let go here"]
  expect covers(tab, ".band", from, to, seconds: 4.34)
}
