// What has to be in view without scrolling, on screens of any size.
import test_tabs { BoundingBox, BrowserTab, becomes_true, css, wait }

import ./testing/player { open_model, ride_at }
import ./testing/reading { headline }
import ./testing/saving { open_game, open_ridden }

with test_tabs

fn is_within(inner: BoundingBox, outer: BoundingBox) -> Bool {
  inner.x >= outer.x - 0.01
    and inner.y >= outer.y - 0.01
    and inner.x + inner.width <= outer.x + outer.width + 0.01
    and inner.y + inner.height <= outer.y + outer.height + 0.01
}

// The shelf's eight tabs, Workshop, sound, help, the model, the timer, the gauge and the red
// button.
const needed = css("[role=tab], .workshop-door, .extras > button, #scene, .tea, .gauge, #go")

fn expect_all_in_view(tab: BrowserTab, sizes: [(Int, Int)]) {
  for (width, height) in sizes {
    tab.resize(width, height)
    screen = BoundingBox { x: 0.0, y: 0.0, width: F64(width), height: F64(height) }
    boxes = tab.bounding_boxes(needed)
    expect boxes.size == 15
    for i, box in boxes { expect boxes[..i].all(it => not it.overlaps(box)) }
    for box in boxes + tab.bounding_boxes(css(".mark, .band span")) {
      expect is_within(box, screen)
    }

    expect not tab.overflows_horizontally(css("html, .shelf, h1"))
    if tab.is_visible(css("h1")) {
      title = tab.bounding_box(css("h1"))
      expect is_within(title, screen) and boxes.all(it => not it.overlaps(title))
    }
  }
}

const small_phones: List<(Int, Int)> = [
  (568, 320), (640, 360), (667, 375), (844, 390), (320, 568), (360, 700),
]

type Shown = on_shelf | unsigned | signed

fn open_on(shown: Shown) -> BrowserTab {
  tab = if shown == :on_shelf { open_game() } else { open_ridden() }
  if shown == :signed { tab.click("Sign") }
  tab
}

test "on a small phone, all that's needed to play is in view before a ride and at its verdict" {
  set_time_limit(120s)
  tab = open_on(each(Shown.all))
  expect_all_in_view(tab, small_phones)
  ride_at(tab, 50, if tab.is_visible("Build") or tab.is_visible("Link") { 2100ms } else { 1600ms })
  expect headline(tab).starts_with("Together")
  expect_all_in_view(tab, small_phones)
}

// These are the smallest sizes, those of common phones, and those at the steps in style.css.
fn every_size() -> List<(Int, Int)> {
  widths = [320, 360, 390, 568, 640, 703, 704, 799, 800, 831, 832, 1087, 1088]
  heights = [320, 375, 511, 512, 568, 592, 703, 704, 900]
  sizes = widths.flat_map(width => heights.map(height => (width, height)))
  sizes.filter(((width, height)) => width >= 568 or height >= 568)
}

test "all that's needed to play is in view on each model, wherever its marks are" {
  set_time_limit(3m)

  // A touch screen has larger buttons.
  tab = open_game(has_touch_screen: true)
  for number in 1..=8 {
    open_model(tab, number)
    expect_all_in_view(tab, small_phones)
  }
}

test "all that's needed to play is in view at any size, through a whole round" {
  set_time_limit(5m)
  var tab = open_on(each(Shown.all))
  if each(false, true) {
    tab.close()
    tab = open_game(has_touch_screen: true)
  }

  expect_all_in_view(tab, small_phones)
  tab.press("space")
  wait(200ms)
  expect headline(tab) == "She's off"
  expect_all_in_view(tab, small_phones)
  tab.press("space")
  expect headline(tab) == "After her!"
  expect_all_in_view(tab, small_phones)
  expect becomes_true(9s, () => headline(tab) != "After her!")
  expect_all_in_view(tab, every_size())
}
