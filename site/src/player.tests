// Steps that the page tests share. Places are in the model's meters.
import test_tabs { BrowserTab, TestColor, css, open_tab, wait }

import ./drawing/camera { Camera }
import ./rules/vector { Vector }

pub fn open_game() -> BrowserTab {
  tab = open_tab("/")
  tab.set_frame_rate(10)
  wait(200ms)
  tab
}

pub fn pixel_of(tab: BrowserTab, place: (F64, F64)) -> Vector {
  box = tab.bounding_box(css("#scene"))
  Camera { width: box.width, height: box.height }.to_pixels(Vector(place.0, place.1))
}

pub fn point_at(tab: BrowserTab, place: (F64, F64)) {
  pixel = pixel_of(tab, place)
  tab.point_at(css("#scene"), pixel.x, pixel.y)
}

pub fn pull(tab: BrowserTab, from: (F64, F64), to: (F64, F64)) {
  point_at(tab, from)
  tab.pointer_down()
  point_at(tab, to)
  tab.pointer_up()
}

pub fn color_at(tab: BrowserTab, place: (F64, F64), canvas: Str = "#scene") -> TestColor {
  pixel = pixel_of(tab, place)
  tab.color_at(css(canvas), pixel.x, pixel.y)
}

// Waits for a frame, and looks for the brown of the strip's edge.
pub fn has_wood_at(tab: BrowserTab, place: (F64, F64)) -> Bool {
  wait(100ms)
  color_at(tab, place) == TestColor { r: 162, g: 106, b: 46, a: 255 }
}

pub fn strip_label(tab: BrowserTab) -> Text { tab.name_of(css("#scene")) }
