// What has to be in view without scrolling, on screens of any size.
import test_tabs { BoundingBox, BrowserTab, becomes_true, css, wait }

import ./player { headline, linger, open_game, open_ridden, ride_at }

with test_tabs

fn is_within(inner: BoundingBox, outer: BoundingBox) -> Bool {
  inner.x >= outer.x - 0.01
    and inner.y >= outer.y - 0.01
    and inner.x + inner.width <= outer.x + outer.width + 0.01
    and inner.y + inner.height <= outer.y + outer.height + 0.01
}

// The shelf's eight tabs, Workshop, sound, help, the model, the timer, the gauge and the red
// button.
const needed = css("[role=tab], .workshop-door, .extras > button, #scene, .tea, .gauge, #go")

fn expect_all_in_view(tab: BrowserTab, sizes: [(Int, Int)]) {
  for (width, height) in sizes {
    tab.resize(width, height)
    screen = BoundingBox { x: 0.0, y: 0.0, width: F64(width), height: F64(height) }
    boxes = tab.bounding_boxes(needed)
    expect boxes.size == 15
    for i, box in boxes { expect boxes[..i].all(it => not it.overlaps(box)) }
    for box in boxes + tab.bounding_boxes(css(".mark, .band span")) {
      expect is_within(box, screen)
    }

    expect not tab.overflows_horizontally(css("html, .shelf, h1"))
    for title in tab.bounding_boxes(css("h1")) {
      expect is_within(title, screen) and boxes.all(it => not it.overlaps(title))
    }
  }
}

const small_phones: List<(Int, Int)> = [(568, 320), (640, 360), (667, 375), (320, 568)]

type Shown = on_shelf | unsigned | signed

fn open_on(shown: Shown) -> BrowserTab {
  tab = if shown == :on_shelf { open_game() } else { open_ridden() }
  if shown == :signed { tab.click("Sign") }
  tab
}

test "on a small phone, all that's needed to play is in view before a ride and at its verdict" {
  set_time_limit(120s)
  tab = open_on(each(Shown.all))
  expect_all_in_view(tab, small_phones)
  ride_at(tab, 50, if tab.is_visible("Build") or tab.is_visible("Link") { 2100ms } else { 1600ms })
  expect headline(tab).starts_with("Together")
  expect_all_in_view(tab, small_phones)
}
