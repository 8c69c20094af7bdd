import test_tabs { becomes_true, wait }

import ./testing/player { linger, open_model, pull }
import ./testing/reading { caption, color_at, headline, strip_label }
import ./testing/saving { open_game }

with test_tabs

test "Unpin and Straighten can each be undone" {
  tab = open_game()
  expect ["Undo", "Unpin", "Straighten"].all(tool => tab.is_disabled(tool))
  pull(tab, (50.0, 30.0), (50.0, 12.0))
  for tool in ["Unpin", "Straighten"] {
    tab.click(tool)
    expect strip_label(tab).ends_with("0 pins")
    tab.click("Undo")
    expect strip_label(tab).ends_with("1 pin")
  }
}

test "the architect's line is offered after one try, and is put away with its model" {
  set_time_limit(120s)
  tab = open_game()
  expect tab.is_disabled("Architect's line")
  pull(tab, (50.0, 30.0), (30.0, 53.0))
  linger(tab, 0s)
  wait(400ms)
  tab.click("Architect's line")
  expect headline(tab) == "The cycloid" and caption(tab).contains("5.84 s")

  // The wheel's radius is 21.35 m, so the curve bottoms out at pi times that across.
  expect becomes_true(8s, () => color_at(tab, (67.07, 5.3)).b == 176)
  open_model(tab, 2)
  expect headline(tab) == "The High Terrace" and tab.is_disabled("Architect's line")
}
