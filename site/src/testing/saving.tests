// Opening the game on a save, and reading back what it has saved.
import json
import test_tabs { BrowserTab, open_blank_tab, wait }

import ../rules/design { Design }
import ../rules/kept { Kept, Work }
import ../rules/model { Model }
import ../rules/workshop { Workshop }

// There's a frame every 200 ms, so that a whole ride is quick to play.
pub fn open_game(
  address: Str = "/",
  browser: Str = "tab",
  has_touch_screen: Bool = false,
) -> BrowserTab {
  tab = open_blank_tab(browser: browser)
  if has_touch_screen { tab.add_touch_screen() }
  tab.visit(address)
  tab.set_frame_rate(5)
  wait(200ms)
  tab
}

// The save is "notebooks" for the eight on the shelf, or "workshop".
pub fn open_saved(save: Str, text: Str, on_model: Str = "open-slope") -> BrowserTab {
  tab = open_game()
  tab.store(:local, save, text)
  tab.store(:local, "model", json.encode<Text>(on_model))
  tab.reload()
  wait(200ms)
  tab
}

// Opens one of the eight, with the strip bent to the model's answer.
pub fn open_with_answer(which: Model) -> BrowserTab {
  notebooks = "\{\"{which.id}\":\{\"draft\":{json.encode(which.answer)}}}"
  open_saved("notebooks", notebooks, on_model: which.id)
}

// Opens the game on the last of these models, which are kept in the workshop.
pub fn open_with_kept(works: [Work]) -> BrowserTab {
  var kept = Workshop()
  for work in works { _ = kept.add(work) }
  open_saved("workshop", json.encode(kept), on_model: "workshop-{works.size}")
}

// Garden Wall after 50° at 2.10 s and 40° at 1.80 s, as it was saved when a change cleared them.
const two_rides = `{"models":[[1,{"work":{"unsigned":{"title":"Garden Wall",`
  + `"plan":{"roof":90,"terrace":30,`
  + `"walls":[{"left":100,"right":112,"bottom":0,"top":32,"material":"cork"}],`
  + `"gaps":[],"doors":[]}}},`
  + `"notebook":{"draft":{"aim":40,"pins":[]},`
  + `"recent":[{"number":1,"ramp":{"aim":50,"pins":[]},"release":210,"tea":210},`
  + `{"number":2,"ramp":{"aim":40,"pins":[]},"release":180,"tea":180}],`
  + `"best":{"number":1,"ramp":{"aim":50,"pins":[]},"release":210,"tea":210},`
  + `"palette":{"dyes":[{"ramp":{"aim":50,"pins":[]},"color":1},`
  + `{"ramp":{"aim":40,"pins":[]},"color":2}]}}}]],"next_number":2}`

pub fn open_ridden() -> BrowserTab { open_saved("workshop", two_rides, on_model: "workshop-1") }

pub fn saved_workshop(tab: BrowserTab) -> Workshop {
  json.decode<Workshop>(tab.stored(:local, "workshop") else "")
}

pub fn saved_model(tab: BrowserTab, number: Int = 1) -> Kept { saved_workshop(tab).models[number] }

pub fn saved_design(tab: BrowserTab) -> Design { saved_model(tab).design() }
