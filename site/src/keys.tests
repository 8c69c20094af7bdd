import test_tabs { role, wait }

import ./testing/player { point_at }
import ./testing/reading { headline, strip_label }
import ./testing/saving { open_game }

with test_tabs

test "the strip can be bent with keys alone" {
  tab = open_game()
  for key in ["n", "shift+down", "down", "p"] { tab.press(key) }
  expect strip_label(tab) == "Your strip, aimed 31° down, with 1 pin"
  tab.press("backspace")
  expect strip_label(tab).ends_with("0 pins")
  tab.press("ctrl+z")
  expect strip_label(tab).ends_with("1 pin")
}

test "Space acts once for each press, even if it's held or the button has the focus" {
  tab = open_game()
  tab.focus("Send her off")
  tab.key_down("space")
  wait(400ms)
  tab.key_repeat("space")
  tab.key_up("space")
  expect headline(tab) == "She's off"
  tab.press("space")
  tab.press("p")
  expect headline(tab) == "After her!" and strip_label(tab).ends_with("0 pins")
  tab.press("escape")
  expect headline(tab) == "The Open Slope"
}

test "in the middle of a drag, Escape puts the strip back, and Space leaves it where it is" {
  (key, label) = each(("escape", "20° down, with 0 pins"), ("space", "44° down, with 1 pin"))
  tab = open_game()
  point_at(tab, (50.0, 30.0))
  tab.pointer_down()
  point_at(tab, (50.0, 12.0))
  tab.press(key)
  point_at(tab, (20.0, 5.0))
  tab.pointer_up()
  expect strip_label(tab).ends_with(label)
}

test "the help keeps keys from reaching the game" {
  tab = open_game()
  tab.press("?")
  tab.press("p")
  expect tab.is_visible(role(:dialog))
  tab.press("escape")
  expect not tab.is_visible(role(:dialog)) and strip_label(tab).ends_with("0 pins")
}
