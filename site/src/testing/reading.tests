// Reading what the page shows. Places are in the model's meters.
import test_tabs { BrowserTab, TestColor, css, role, wait }

import ../drawing/camera { Camera }
import ../rules/vector { Vector }

fn only_text(tab: BrowserTab, target: Str) -> Text {
  texts = tab.texts(target)
  expect texts.size == 1
  texts[0]
}

pub fn headline(tab: BrowserTab) -> Text { only_text(tab, css(".caption h2")) }
pub fn caption(tab: BrowserTab) -> Text { only_text(tab, css(".caption p")) }
pub fn timer(tab: BrowserTab) -> Text { only_text(tab, role(:timer)) }
pub fn best(tab: BrowserTab) -> Text { only_text(tab, css(".tea small")) }
pub fn marks(tab: BrowserTab) -> List<Text> { tab.texts(css(".mark")) }
pub fn listed(tab: BrowserTab) -> List<Text> { tab.texts(css(".spools li")) }
pub fn strip_label(tab: BrowserTab) -> Text { tab.name_of(css("#scene")) }
pub fn cups_earned(tab: BrowserTab) -> Text { tab.name_of(css("[aria-selected=true] .cups")) }

pub fn do_marks_overlap(tab: BrowserTab) -> Bool {
  boxes = tab.bounding_boxes(css(".mark"))
  boxes[0].overlaps(boxes[1])
}

// Each thread's name, and the style of the bead beside it.
pub fn listed_colors(tab: BrowserTab) -> List<(Text, Text)> {
  names = listed(tab)[1..]
  List.filled_by(names.size, i => {
    bead = css(".spools li:nth-of-type({i + 2}) .bead")
    (names[i], tab.attribute(bead, "style") else panic("it has no color"))
  })
}

// Each title in the workshop, with its cups or "unsigned".
pub fn kept_models(tab: BrowserTab) -> List<Text> {
  tab.click("Workshop")
  var rows = tab.texts(css(".workshop .title"))
  for i in 0..rows.size {
    row = ".workshop li:nth-child({i + 1})"
    is_signed = tab.count(css("{row} .cups")) > 0
    standing = if is_signed {
      tab.name_of(css("{row} .cups"))
    } else {
      tab.texts(css("{row} .badge"))[0]
    }

    rows[i] += ": {standing}"
  }

  tab.click("Close")
  rows
}

pub fn pixel_of(tab: BrowserTab, place: (F64, F64)) -> Vector {
  box = tab.bounding_box(css("#scene"))
  Camera { width: box.width, height: box.height }.to_pixels(Vector(place.0, place.1))
}

pub fn color_at(tab: BrowserTab, place: (F64, F64), canvas: Str = "#scene") -> TestColor {
  pixel = pixel_of(tab, place)
  tab.color_at(css(canvas), pixel.x, pixel.y)
}

// Waits for a frame, and looks for the brown of the strip's edge.
pub fn has_wood_at(tab: BrowserTab, place: (F64, F64)) -> Bool {
  wait(200ms)
  color_at(tab, place) == TestColor { r: 162, g: 106, b: 46, a: 255 }
}
