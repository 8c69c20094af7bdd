import test_tabs { BrowserTab, css, wait }

import ./rules/models
import ./testing/player { bend_swoop, linger, point_at, pull }
import ./testing/reading { caption, color_at, has_wood_at, headline, pixel_of, strip_label }
import ./testing/saving { open_game, open_with_answer }

with test_tabs

test "the tower is white card up to the height of the roof" {
  tab = open_game()
  expect color_at(tab, (-10.5, 47.5), canvas: "#backdrop").r > 245
  expect color_at(tab, (-10.5, 49.5), canvas: "#backdrop").r < 220
}

test "the strip is drawn where it's pulled, and springs back when it's unpinned" {
  tab = open_game()
  expect has_wood_at(tab, (75.0, 21.0))
  pull(tab, (50.0, 30.0), (50.0, 12.0))
  expect strip_label(tab) == "Your strip, aimed 44° down, with 1 pin"
  expect not has_wood_at(tab, (75.0, 21.0)) and has_wood_at(tab, (75.0, 9.5))
  point_at(tab, (50.0, 12.0))
  tab.double_click(css("#scene"))
  expect has_wood_at(tab, (75.0, 21.0))
}

test "the brass knob aims the strip" {
  tab = open_game()
  pull(tab, (12.2, 43.6), (-5.0, 20.0))
  expect strip_label(tab) == "Your strip, aimed 90° down, with 0 pins"
}

test "a second finger is ignored, and an interrupted touch puts the strip back" {
  tab = open_game()
  (first, second) = (pixel_of(tab, (50.0, 30.0)), pixel_of(tab, (98.0, 12.5)))
  tab.finger_down(css("#scene"), first.x, first.y)
  tab.finger_move(css("#scene"), first.x, first.y + 100.0)
  tab.finger_down(css("#scene"), second.x, second.y, finger: 2)
  tab.finger_up(finger: 2)
  expect strip_label(tab).ends_with("1 pin")
  tab.cancel_touch()
  expect strip_label(tab) == "Your strip, aimed 20° down, with 0 pins"
}

// The strip passes (8.5, 25.6), which is out of the pin's reach but within 2 m of it across.
test "the pointer isn't offered a pin where there's no room for one" {
  tab = open_game()
  pull(tab, (50.0, 30.0), (10.0, 23.0))
  point_at(tab, (8.5, 25.6))
  expect tab.count(css("#scene.can-grab")) == 0
  point_at(tab, (98.0, 12.0))
  expect tab.count(css("#scene.can-grab")) == 1
}

test "a double click in thin air, just as the ride ends, doesn't pull out the chosen pin" {
  set_time_limit(120s)
  tab = open_game()
  bend_swoop(tab)
  linger(tab, 0s)
  wait(5800ms)
  pull(tab, (50.0, 45.0), (50.0, 45.0))
  tab.pointer_down()
  wait(200ms)
  tab.pointer_up()
  tab.fire_event(css("#scene"), "dblclick")
  expect strip_label(tab).ends_with("1 pin") and headline(tab) == "2.16 s early"
}

test "a double click frees the grip that's under it, and does nothing anywhere else" {
  set_time_limit(120s)
  tab = open_game()
  pull(tab, (50.0, 30.0), (30.0, 53.0))
  if each(false, true) { linger(tab, 0s) }
  wait(400ms)
  before = (strip_label(tab), headline(tab))
  for place in [(80.0, 5.0), (27.0, 56.0), (30.0, 53.0)] {
    point_at(tab, place)
    tab.double_click(css("#scene"))
    expect ((strip_label(tab), headline(tab)) == before) == (place != (30.0, 53.0))
  }

  expect strip_label(tab).ends_with("0 pins")
}

fn is_well_in_view(tab: BrowserTab, place: (F64, F64)) -> Bool {
  (pixel, box) = (pixel_of(tab, place), tab.bounding_box(css("#scene")))
  10.0 < pixel.x < box.width - 10.0 and 10.0 < pixel.y < box.height - 10.0
}

test "on an upright phone, a meeting ends with both sledges and the bunting in view" {
  set_time_limit(120s)
  tab = open_with_answer(models.all[7])
  tab.resize(390, 844, pixel_ratio: 3.0)
  linger(tab, 3800ms)
  wait(10s)
  expect headline(tab).starts_with("Together") and caption(tab).contains("took 6.41 s.")

  // These are the red coat and the teal one. A sledge reaches 3.2 m ahead of its coat.
  for (x, y, red) in [(108.2, 30.0, 207), (110.8, 31.95, 23)] {
    expect color_at(tab, (x, y)).r == red and is_well_in_view(tab, (x + 3.2, y))
  }

  for post in [(104.48, 37.0), (117.28, 37.0)] {
    expect is_well_in_view(tab, post) and color_at(tab, post, canvas: "#backdrop").b < 120
  }

  start = (0.0, 48.0)
  knob = (1.58, 35.1)
  expect is_well_in_view(tab, start) and is_well_in_view(tab, knob) and color_at(tab, knob).r == 200
}
