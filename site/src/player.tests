// Steps that the page tests share. Places are in the model's meters.
import json
import test_tabs { BrowserTab, TestColor, becomes_true, css, open_tab, role, wait }

import ./drawing/camera { Camera }
import ./rules/kept { Work }
import ./rules/model { Model }
import ./rules/ticks { time_text }
import ./rules/vector { Vector }
import ./rules/workshop { Workshop }

pub fn open_game() -> BrowserTab {
  tab = open_tab("/")
  tab.set_frame_rate(5)
  wait(200ms)
  tab
}

pub fn open_with_answer(which: Model) -> BrowserTab {
  tab = open_game()
  tab.store(:local, "model", json.encode(which.id))
  tab.store(:local, "notebooks", "\{\"{which.id}\":\{\"draft\":{json.encode(which.answer)}}}")
  tab.reload()
  wait(200ms)
  tab
}

pub fn pixel_of(tab: BrowserTab, place: (F64, F64)) -> Vector {
  box = tab.bounding_box(css("#scene"))
  Camera { width: box.width, height: box.height }.to_pixels(Vector(place.0, place.1))
}

pub fn point_at(tab: BrowserTab, place: (F64, F64)) {
  pixel = pixel_of(tab, place)
  tab.point_at(css("#scene"), pixel.x, pixel.y)
}

pub fn pull(tab: BrowserTab, from: (F64, F64), to: (F64, F64)) {
  point_at(tab, from)
  tab.pointer_down()
  point_at(tab, to)
  tab.pointer_up()
}

pub fn color_at(tab: BrowserTab, place: (F64, F64), canvas: Str = "#scene") -> TestColor {
  pixel = pixel_of(tab, place)
  tab.color_at(css(canvas), pixel.x, pixel.y)
}

// Waits for a frame, and looks for the brown of the strip's edge.
pub fn has_wood_at(tab: BrowserTab, place: (F64, F64)) -> Bool {
  wait(200ms)
  color_at(tab, place) == TestColor { r: 162, g: 106, b: 46, a: 255 }
}

pub fn strip_label(tab: BrowserTab) -> Text { tab.name_of(css("#scene")) }

pub fn headline(tab: BrowserTab) -> Text { tab.texts(css(".caption h2"))[0] }

pub fn cups_earned(tab: BrowserTab) -> Text { tab.name_of(css("[aria-selected=true] .cups")) }

// Bends the first model's strip to within a hair of the cycloid, which takes 5.84 s to her 8.00.
pub fn bend_swoop(tab: BrowserTab) {
  pull(tab, (50.0, 30.0), (50.0, 12.0))
  pull(tab, (9.35, 38.97), (4.2, 18.3))
  pull(tab, (50.0, 12.0), (79.8, 6.0))
}

pub fn linger(tab: BrowserTab, time: Duration) {
  tab.click(css("#go"))
  wait(time)
  tab.click("Let go")
}

// For a release that falls between the usual frames, which are 200 ms apart.
pub fn linger_exactly(tab: BrowserTab, time: Duration) {
  tab.click(css("#go"))
  wait(time - 200ms)
  tab.set_frame_rate(100)
  for _ in 0..60 {
    if tab.texts(role(:timer)) == [time_text(time.ms() / 10)] { break }
    wait(10ms)
  }

  tab.click("Let go")
  tab.set_frame_rate(5)
}

pub fn open_model(tab: BrowserTab, number: Int) {
  tab.click(css("[role=tab]:nth-of-type({number})"))
  wait(200ms)
}

// Opens the game on the last of these models, which are kept in the workshop.
pub fn open_with_kept(works: [Work]) -> BrowserTab {
  var kept = Workshop()
  for work in works { _ = kept.add(work) }
  tab = open_game()
  tab.store(:local, "workshop", json.encode(kept))
  tab.store(:local, "model", "\"workshop-{works.size}\"")
  tab.reload()
  wait(200ms)
  tab
}

// Garden Wall after 50° at 2.10 s and 40° at 1.80 s, as it was saved when a change cleared them.
const two_rides = `{"models":[[1,{"work":{"unsigned":{"title":"Garden Wall",`
  + `"plan":{"roof":90,"terrace":30,`
  + `"walls":[{"left":100,"right":112,"bottom":0,"top":32,"material":"cork"}],`
  + `"gaps":[],"doors":[]}}},`
  + `"notebook":{"draft":{"aim":40,"pins":[]},`
  + `"recent":[{"number":1,"ramp":{"aim":50,"pins":[]},"release":210,"tea":210},`
  + `{"number":2,"ramp":{"aim":40,"pins":[]},"release":180,"tea":180}],`
  + `"best":{"number":1,"ramp":{"aim":50,"pins":[]},"release":210,"tea":210},`
  + `"palette":{"dyes":[{"ramp":{"aim":50,"pins":[]},"color":1},`
  + `{"ramp":{"aim":40,"pins":[]},"color":2}]}}}]],"next_number":2}`

pub fn open_ridden() -> BrowserTab {
  tab = open_game()
  tab.store(:local, "workshop", two_rides)
  tab.store(:local, "model", `"workshop-1"`)
  tab.reload()
  wait(200ms)
  tab
}

pub fn copy_model(tab: BrowserTab, title: Str) {
  tab.click("Workshop")
  tab.click(css(".originals button", text: title))
  wait(200ms)
}

// Each title in the workshop, with its cups or "unsigned".
pub fn kept_models(tab: BrowserTab) -> List<Text> {
  tab.click("Workshop")
  var rows = tab.texts(css(".workshop .title"))
  for i in 0..rows.size {
    row = ".workshop li:nth-child({i + 1})"
    is_signed = tab.count(css("{row} .cups")) > 0
    standing = if is_signed {
      tab.name_of(css("{row} .cups"))
    } else {
      tab.texts(css("{row} .badge"))[0]
    }

    rows[i] += ": {standing}"
  }

  tab.click("Close")
  rows
}

pub fn listed(tab: BrowserTab) -> List<Text> { tab.texts(css(".spools li")) }
pub fn best(tab: BrowserTab) -> Text { tab.texts(css(".tea small"))[0] }

// Each thread's name, and the style of the bead beside it.
pub fn listed_colors(tab: BrowserTab) -> List<(Text, Text)> {
  names = listed(tab)[1..]
  List.filled_by(names.size, i => {
    bead = css(".spools li:nth-of-type({i + 2}) .bead")
    (names[i], tab.attribute(bead, "style") else panic("it has no color"))
  })
}

// Aims a strip that has no pins, with the keys.
pub fn aim(tab: BrowserTab, degrees: Int) {
  tab.press("n")
  now = strip_label(tab).strip_prefix("Your strip, aimed ")?.cut_text("°").0.to_int()
  turn = degrees - (now else panic("it isn't aimed"))
  key = if turn > 0 { "down" } else { "up" }
  for _ in 0..turn.abs() / 10 { tab.press("shift+{key}") }
  for _ in 0..turn.abs() % 10 { tab.press(key) }
}

// Rides to the verdict, on a strip that takes under 8.2 s.
pub fn ride_at(tab: BrowserTab, degrees: Int, tea: Duration) {
  aim(tab, degrees)
  linger_exactly(tab, tea)
  expect becomes_true(9s, () => headline(tab) != "After her!")
}

pub fn caption(tab: BrowserTab) -> Text { tab.texts(css(".caption p"))[0] }

pub fn enter(tab: BrowserTab, field: Str, text: Str) {
  tab.type(field, text)
  tab.press("enter")
}
