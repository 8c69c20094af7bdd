import test_tabs { css, wait }

import ./rules/design { Signed, Signing }
import ./rules/kept { Work }
import ./rules/samples { aimed, garden_wall, signed_garden_wall }
import ./testing/player { aim, copy_model, linger, open_model, ride_at }
import ./testing/reading {
  best, do_marks_overlap, headline, kept_models, listed, marks, strip_label,
}
import ./testing/saving { open_game, open_with_answer, open_with_kept }

with test_tabs

test "a copy has a straight strip, no threads, no cups and no architect's line" {
  set_time_limit(120s)
  tab = open_with_answer(models.all[0])
  expect kept_models(tab) == []
  linger(tab, 2s)
  wait(6s)
  shelf_before = tab.stored(:local, "notebooks")
  copy_model(tab, "The Open Slope")
  tab.reload()
  expect strip_label(tab).ends_with("20° down, with 0 pins") and listed(tab) == ["Her ride 8.00 s"]
  ride_at(tab, 90, 2060ms)
  expect headline(tab) == "Together, after 2.06 s of tea" and best(tab) == "best 2.06 s"
  expect tab.count(css(".mark, .caption button")) == 0 and not tab.is_visible("Architect's line")
  tab.press("a")
  expect headline(tab).starts_with("Together") and kept_models(tab) == ["The Open Slope: unsigned"]
  expect tab.stored(:local, "notebooks") == shelf_before
  open_model(tab, 1)
  expect best(tab) == "best 2.00 s" and tab.is_visible("Architect's line")
}

test "each model keeps its own strip, threads and best, and a reload returns to the one on show" {
  set_time_limit(120s)
  tab = open_with_kept([:unsigned(garden_wall()), :signed(signed_garden_wall())])
  ride_at(tab, 50, 2040ms)
  expect kept_models(tab) == ["Garden Wall: unsigned", "Garden Wall: 2 cups"]
  for (row, degrees, threads) in [(1, 17, 0), (2, 50, 1)] {
    tab.click("Workshop")
    tab.click(css(".workshop li:nth-child({row}) .title"))
    tab.reload()
    expect strip_label(tab).contains("{degrees}°") and listed(tab).size == 1 + threads
  }

  expect best(tab) == "best 2.04 s" and marks(tab) == ["1.68 s", "2.05 s"]
}

test "a thirteenth model is refused, and deleting one asks first" {
  set_time_limit(120s)
  tab = open_with_kept(List.filled(12, Work.unsigned(garden_wall())))
  saved = tab.stored(:local, "workshop")
  copy_model(tab, "The Canal")
  expect tab.is_visible("The workshop holds twelve models, so delete one to make room.")
  for answer in ["Cancel", "Delete"] {
    expect tab.stored(:local, "workshop") == saved
    tab.click(css(".workshop li:last-child button", text: "Delete"))
    tab.click(css(".confirm button", text: answer))
  }

  expect tab.count(css(".workshop li")) == 11 and headline(tab) == "The Open Slope"
  tab.click(css(".originals button", text: "The Canal"))
  expect kept_models(tab).last() == "The Canal: unsigned"
}

test "a model that's deleted in another tab is put away, even in the middle of a ride" {
  set_time_limit(120s)
  rider = open_with_kept([:unsigned(garden_wall())])
  other = open_game()
  aim(rider, 50)
  linger(rider, 2200ms)
  for target in ["Workshop", "Delete Garden Wall", "Delete"] { other.click(target) }
  wait(7s)
  expect headline(rider) == "The Open Slope" and listed(rider) == ["Her ride 8.00 s"]
  expect kept_models(rider) == [] and rider.stored(:local, "notebooks") is none
}

test "the keyboard can get back to the shelf from the workshop" {
  tab = open_with_kept([:unsigned(garden_wall())])
  tab.focus("Workshop")
  tab.press("shift+tab")
  tab.press("right")
  expect headline(tab) == "The High Terrace"
}

test "the gauge has room for a score far above the architect's, and for marks that are close" {
  set_time_limit(120s)
  signing = Signing { design: garden_wall(), ramp: aimed(21), release: 50 }
  tab = open_with_kept([:signed(Signed.of(signing) else panic("it earns 0.50 s"))])
  ride_at(tab, 55, 2300ms)
  expect marks(tab) == ["0.40 s", "0.45 s"]
  for (width, height) in [(360, 700), (844, 390), (1280, 800)] {
    tab.resize(width, height)
    (gauge, band) = (tab.bounding_box(css(".gauge")), tab.bounding_box(css(".band")))
    expect band.x + band.width < gauge.x + gauge.width - 10.0 and not do_marks_overlap(tab)
  }
}
