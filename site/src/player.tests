// Steps that the page tests share. Places are in the model's meters.
import json
import test_tabs { BrowserTab, TestColor, css, open_tab, role, wait }

import ./drawing/camera { Camera }
import ./rules/model { Model }
import ./rules/ticks { time_text }
import ./rules/vector { Vector }

pub fn open_game() -> BrowserTab {
  tab = open_tab("/")
  tab.set_frame_rate(5)
  wait(200ms)
  tab
}

pub fn open_with_answer(which: Model) -> BrowserTab {
  tab = open_game()
  tab.store(:local, "model", json.encode(which.id))
  tab.store(:local, "notebooks", "\{\"{which.id}\":\{\"draft\":{json.encode(which.answer)}}}")
  tab.reload()
  wait(200ms)
  tab
}

pub fn pixel_of(tab: BrowserTab, place: (F64, F64)) -> Vector {
  box = tab.bounding_box(css("#scene"))
  Camera { width: box.width, height: box.height }.to_pixels(Vector(place.0, place.1))
}

pub fn point_at(tab: BrowserTab, place: (F64, F64)) {
  pixel = pixel_of(tab, place)
  tab.point_at(css("#scene"), pixel.x, pixel.y)
}

pub fn pull(tab: BrowserTab, from: (F64, F64), to: (F64, F64)) {
  point_at(tab, from)
  tab.pointer_down()
  point_at(tab, to)
  tab.pointer_up()
}

pub fn color_at(tab: BrowserTab, place: (F64, F64), canvas: Str = "#scene") -> TestColor {
  pixel = pixel_of(tab, place)
  tab.color_at(css(canvas), pixel.x, pixel.y)
}

// Waits for a frame, and looks for the brown of the strip's edge.
pub fn has_wood_at(tab: BrowserTab, place: (F64, F64)) -> Bool {
  wait(200ms)
  color_at(tab, place) == TestColor { r: 162, g: 106, b: 46, a: 255 }
}

pub fn strip_label(tab: BrowserTab) -> Text { tab.name_of(css("#scene")) }

pub fn headline(tab: BrowserTab) -> Text { tab.texts(css(".caption h2"))[0] }

pub fn cups_earned(tab: BrowserTab) -> Text { tab.name_of(css("[aria-selected=true] .cups")) }

// Bends the first model's strip to within a hair of the cycloid, which takes 5.84 s to her 8.00.
pub fn bend_swoop(tab: BrowserTab) {
  pull(tab, (50.0, 30.0), (50.0, 12.0))
  pull(tab, (9.35, 38.97), (4.2, 18.3))
  pull(tab, (50.0, 12.0), (79.8, 6.0))
}

pub fn linger(tab: BrowserTab, time: Duration) {
  tab.click(css("#go"))
  wait(time)
  tab.click("Let go")
}

// For a release that falls between the usual frames, which are 200 ms apart.
pub fn linger_exactly(tab: BrowserTab, time: Duration) {
  tab.click(css("#go"))
  wait(time - 200ms)
  tab.set_frame_rate(100)
  for _ in 0..60 {
    if tab.texts(role(:timer)) == [time_text(time.ms() / 10)] { break }
    wait(10ms)
  }

  tab.click("Let go")
  tab.set_frame_rate(5)
}

pub fn open_model(tab: BrowserTab, number: Int) {
  tab.click(css("[role=tab]:nth-of-type({number})"))
  wait(200ms)
}
