import test_tabs { css, wait }

import ./rules/design { Design }
import ./rules/model { Model }
import ./rules/models
import ./rules/samples { aimed, garden_wall }
import ./rules/strip { bend }
import ./testing/player { copy_model, enter, linger, open_model, ride_at }
import ./testing/reading { best, caption, color_at, headline, kept_models, listed, marks, pixel_of }
import ./testing/saving { open_with_answer, open_with_kept, saved_design, saved_model }

with test_tabs

const needed = "To sign it, meet her with at least 0.50 s of tea."

test "a model can be signed from 0.50 s of tea, and until then the page says what's needed" {
  set_time_limit(180s)
  tab = open_with_kept([:unsigned(garden_wall())])
  tab.resize(360, 700)
  ride_at(tab, 21, 490ms)
  expect headline(tab) == "Together, after 0.49 s of tea" and listed(tab)[1] == "No. 1: 8.05 s ★"
  expect tab.is_disabled("Sign") and tab.is_visible(needed)
  ride_at(tab, 21, 500ms)
  expect tab.is_enabled("Sign")
    and tab.is_visible("Sign it with your 0.50 s, and it never changes.")
  expect tab.count(css(".mark, #link, .workshop-bar .cups")) == 0
  expect not tab.is_visible("Architect's line")
  tab.click("Go again")
  expect tab.is_disabled("Sign")
  for target in ["Back to the roof", "Build"] { tab.click(target) }

  // The words change in the middle of a drag, which mustn't move the model.
  (stage, wall) = (tab.bounding_box(css("#scene")), pixel_of(tab, (53.0, 8.0)))
  tab.finger_down(css("#scene"), wall.x, wall.y)
  tab.finger_move(css("#scene"), wall.x + 30.0, wall.y)
  expect tab.is_disabled("Sign") and tab.is_visible(needed)
  expect tab.bounding_box(css("#scene")) == stage
}

test "signing fixes the model and its marks, and a copy of it can be altered" {
  set_time_limit(120s)
  tab = open_with_kept([:unsigned(garden_wall())])
  ride_at(tab, 50, 2100ms)
  for target in ["Build", "Sign"] { tab.click(target) }
  expect caption(tab) == "Its architect signed it with 2.10 s of tea."
  expect marks(tab) == ["1.68 s", "2.05 s"] and tab.name_of(css(".workshop-bar .cups")) == "3 cups"
  expect listed(tab) == ["Her ride 8.61 s", "No. 1: 6.39 s ★"] and best(tab) == "best 2.10 s"
  expect not tab.is_visible("Build") and not tab.is_visible("Title") and tab.is_visible("Link")
  tab.click("Alter a copy")
  tab.type("Part", "Wall 1")
  enter(tab, "Left, m", "20")
  tab.click("Bend")
  expect listed(tab).size == 1 and not tab.is_visible("Link")
  expect kept_models(tab) == ["Garden Wall: 3 cups", "Garden Wall: unsigned"]
  expect saved_design(tab) == garden_wall()
    and saved_model(tab, number: 2).design().plan.walls[0].left == 40
}

test "signing a copy of The Revolving Door leaves the original as it was" {
  set_time_limit(180s)
  tab = open_with_answer(models.all[6])
  linger(tab, 3200ms)
  wait(7s)
  before = (listed(tab), best(tab), marks(tab))
  copy_model(tab, "The Revolving Door")
  tab.click("Bend")
  ride_at(tab, 69, 3210ms)
  expect headline(tab) == "Caught by the door"
  ride_at(tab, 69, 3050ms)
  tab.click("Sign")
  expect marks(tab) == ["2.44 s", "3.00 s"] and listed(tab)[1..] == ["No. 1: 6.27 s ★"]
  open_model(tab, 7)
  expect (listed(tab), best(tab), marks(tab)) == before and best(tab) == "best 3.20 s"
}

test "on a signed open slope, the architect's line is the ramp that signed it" {
  set_time_limit(120s)
  model = Model { ..models.all[0], roof: 30.0, terrace: 20.0 }
  tab = open_with_kept([:unsigned(Design.of(model))])
  ride_at(tab, 60, 7160ms)
  for target in ["Sign", "Straighten", "Architect's line"] { tab.click(target) }
  expect headline(tab) == "The architect's line"
  expect caption(tab) == "It takes 7.19 s. There may be a faster one."
  expect not tab.screen().contains("cycloid") and not tab.screen().contains("fastest")

  // The line is dashed in blue, over a magenta thread.
  wait(200ms)
  line = bend(model.start(), aimed(60), model.finish())[200..216]
  expect line.map(it => color_at(tab, (it.to.x, it.to.y))).any(it => it.r < 90 and it.b > 150)
}

test "the help tells of the workshop, and gives no marks for an unsigned model" {
  tab = open_with_kept([:unsigned(garden_wall())])
  for key in ["b", "?"] { tab.press(key) }
  for words in [
    "This model has no cups until it's signed.",
    "Add a wall",
    "Changing the model keeps your threads.",
    "Undo brings it back, so long as you haven't ridden since.",
    "A best that's beaten by a ride isn't held, so Undo may not bring it back.",
    "A signed model has a link.",
  ] {
    expect tab.has_text(css(".help"), words)
  }
}
