import test_tabs { TestColor, wait }

import ./rules/model { Model }
import ./rules/ramp { Ramp }
import ./testing/player { bend_swoop, linger, linger_exactly, pull }
import ./testing/reading { best, caption, color_at, cups_earned, headline, strip_label, timer }
import ./testing/saving { open_game, open_with_answer }

with test_tabs

// This is the example in README.md.
test "a first meeting can be made with the keys" {
  set_time_limit(120s)
  tab = open_game()
  tab.press("n")
  for _ in 0..6 { tab.press("shift+down") }
  expect strip_label(tab) == "Your strip, aimed 80° down, with 0 pins"
  tab.press("space")
  wait(2s)
  expect timer(tab) == "2.00 s"
  tab.press("space")
  wait(6200ms)
  expect headline(tab) == "Together, after 2.00 s of tea"
  expect caption(tab) == "Your ride took 5.92 s." and cups_earned(tab) == "2 cups"
}

test "a swoop buys two seconds of tea" {
  set_time_limit(120s)
  tab = open_game()
  bend_swoop(tab)
  linger(tab, 2200ms)
  wait(5600ms)
  expect headline(tab) == "After her!"
  wait(400ms)
  expect headline(tab) == "Together, after 2.16 s of tea"
  expect caption(tab).contains("Your ride took 5.84 s. You were 0.04 s behind her")
  expect timer(tab) == "2.20 s"
}

test "the verdict only speaks of lateness if there was some" {
  set_time_limit(120s)
  tab = open_with_answer(Model { ..models.all[0], answer: Ramp.through(90, []) })
  for (time, tea, lateness) in [
    (2s, "2.00 s", ""),
    (2060ms, "2.06 s", ""),
    (2260ms, "2.06 s", " You were 0.20 s behind her, which comes off your tea."),
  ] {
    linger_exactly(tab, time)
    wait(6200ms)
    expect headline(tab) == "Together, after {tea} of tea"
    expect caption(tab) == "Your ride took 5.94 s.{lateness}"
    expect best(tab) == "best {tea}"
  }
}

test "a miss says by how much, and the next try starts at once" {
  set_time_limit(120s)
  tab = open_game()
  bend_swoop(tab)
  linger(tab, 1s)
  wait(6s)
  expect headline(tab) == "1.16 s early"
  linger(tab, 3s)
  wait(6s)
  expect headline(tab) == "0.84 s late"
}

// On the straight ramps, a sledge has gone 1.661 t² meters. A coat is 1.6 m up from the runners and
// 1 m back, and the two lanes are drawn (0.5, 0.4) and (3.1, 2.3) from the section.
test "both sledges are drawn where gravity has taken them" {
  set_time_limit(120s)
  tab = open_game()
  linger(tab, 2s)
  wait(4s)
  expect color_at(tab, (25.1, 41.3)) == TestColor { r: 207, g: 63, b: 42, a: 255 }
  expect color_at(tab, (59.0, 31.8)) == TestColor { r: 23, g: 112, b: 124, a: 255 }
}

test "a press on the model lets go, and nothing bends the strip or lets go again during the ride" {
  set_time_limit(120s)
  tab = open_game()
  tab.click("Send her off")
  wait(1s)
  pull(tab, (50.0, 30.0), (50.0, 12.0))
  wait(1s)
  pull(tab, (50.0, 30.0), (50.0, 12.0))
  expect strip_label(tab).ends_with("0 pins") and tab.is_disabled("Whee!")
  wait(7200ms)
  expect headline(tab) == "1.00 s late"
}

test "bending the strip after a ride brings both sledges back to the roof" {
  set_time_limit(120s)
  tab = open_game()
  pull(tab, (50.0, 30.0), (30.0, 53.0))
  linger(tab, 200ms)
  wait(200ms)
  expect headline(tab) == "Out of puff"
  each(pull(tab, (30.0, 53.0), (30.0, 20.0)), tab.click("Straighten"))
  expect headline(tab) == "The Open Slope" and timer(tab) == "0.00 s"
}

test "a round can be called off, or slept through" {
  set_time_limit(120s)
  tab = open_game()
  linger(tab, 1s)
  tab.click("Back to the roof")
  expect headline(tab) == "The Open Slope" and timer(tab) == "0.00 s"
  tab.click("Send her off")
  wait(9500ms)
  expect headline(tab) == "The tea went cold"
}

test "a round waits while its tab is hidden" {
  tab = open_game()
  tab.click("Send her off")
  wait(400ms)
  tab.hide()
  wait(1m)
  tab.show()
  wait(400ms)
  expect headline(tab) == "She's off"
}

test "random steps never make the page panic" {
  set_time_limit(180s)
  open_game().run_random_steps(40)
}
