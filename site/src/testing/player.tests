// What a player does. Places are in the model's meters.
import test_tabs { BrowserTab, becomes_true, css, wait }

import ../rules/ticks { time_text }
import ./reading { headline, pixel_of, strip_label, timer }

pub fn point_at(tab: BrowserTab, place: (F64, F64)) {
  pixel = pixel_of(tab, place)
  tab.point_at(css("#scene"), pixel.x, pixel.y)
}

pub fn pull(tab: BrowserTab, from: (F64, F64), to: (F64, F64)) {
  point_at(tab, from)
  tab.pointer_down()
  point_at(tab, to)
  tab.pointer_up()
}

// Drags a finger, and leaves it down.
pub fn hold(tab: BrowserTab, from: (F64, F64), to: (F64, F64)) {
  (start, end) = (pixel_of(tab, from), pixel_of(tab, to))
  tab.finger_down(css("#scene"), start.x, start.y)
  if from != to { tab.finger_move(css("#scene"), end.x, end.y) }
}

pub fn swipe(tab: BrowserTab, from: (F64, F64), to: (F64, F64)) {
  hold(tab, from, to)
  tab.finger_up()
}

pub fn tap_at(tab: BrowserTab, place: (F64, F64)) { swipe(tab, place, place) }

// Bends the first model's strip to within a hair of the cycloid, which takes 5.84 s to her 8.00.
pub fn bend_swoop(tab: BrowserTab) {
  pull(tab, (50.0, 30.0), (50.0, 12.0))
  pull(tab, (9.35, 38.97), (4.2, 18.3))
  pull(tab, (50.0, 12.0), (79.8, 6.0))
}

// Aims a strip that has no pins, with the keys.
pub fn aim(tab: BrowserTab, degrees: Int) {
  tab.press("n")
  now = strip_label(tab).strip_prefix("Your strip, aimed ")?.cut_text("°").0.to_int()
  turn = degrees - (now else panic("it isn't aimed"))
  key = if turn > 0 { "down" } else { "up" }
  for _ in 0..turn.abs() / 10 { tab.press("shift+{key}") }
  for _ in 0..turn.abs() % 10 { tab.press(key) }
}

pub fn linger(tab: BrowserTab, time: Duration) {
  tab.click(css("#go"))
  wait(time)
  tab.click("Let go")
}

// For a release that falls between the usual frames, which are 200 ms apart.
pub fn linger_exactly(tab: BrowserTab, time: Duration) {
  tab.click(css("#go"))
  wait(time - 200ms)
  tab.set_frame_rate(100)
  for _ in 0..60 {
    if timer(tab) == time_text(time.ms() / 10) { break }
    wait(10ms)
  }

  tab.click("Let go")
  tab.set_frame_rate(5)
}

// Rides to the verdict, on a strip that takes under 8.2 s.
pub fn ride_at(tab: BrowserTab, degrees: Int, tea: Duration) {
  aim(tab, degrees)
  linger_exactly(tab, tea)
  expect becomes_true(9s, () => headline(tab) != "After her!")
}

pub fn open_model(tab: BrowserTab, number: Int) {
  tab.click(css("[role=tab]:nth-of-type({number})"))
  wait(200ms)
}

pub fn copy_model(tab: BrowserTab, title: Str) {
  tab.click("Workshop")
  tab.click(css(".originals button", text: title))
  wait(200ms)
}

pub fn enter(tab: BrowserTab, field: Str, text: Str) {
  tab.type(field, text)
  tab.press("enter")
}
