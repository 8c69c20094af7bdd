// Pressing Sign while something is still being typed.
import json
import test_tabs { BrowserTab, css, wait }

import ./rules/design { Design }
import ./rules/samples { garden_wall }
import ./testing/hotel { entries, ridden_hotel }
import ./testing/player { enter }
import ./testing/reading { caption, headline, listed }
import ./testing/saving { open_ridden, saved_design, saved_model, saved_workshop }

with test_tabs

type Pointer = mouse | finger

fn press_sign(tab: BrowserTab, pointer: Pointer) {
  match pointer {
    :mouse => tab.click("Sign")
    :finger => tab.tap("Sign")
  }
}

fn says_unsigned(tab: BrowserTab) -> Bool { tab.screen().contains("The model wasn't signed") }

test "a press that refuses the title doesn't sign, and one that takes it does" {
  set_time_limit(120s)
  pointer = each(Pointer.all)
  tab = open_ridden()
  tab.click("Build")
  tab.type("Title", "The Garden Wall at Number Eleven")
  press_sign(tab, pointer)
  expect saved_model(tab).work == :unsigned(garden_wall()) and tab.value("Title") == "Garden Wall"
  expect tab.is_visible("A title has 1 to 30 characters.") and says_unsigned(tab)
  tab.click("Bend")
  expect listed(tab)[1..] == ["No. 1: 6.39 s ★", "No. 2: 6.72 s"]
  tab.click("Build")
  tab.type("Title", "Number Eleven")
  press_sign(tab, pointer)
  expect headline(tab) == "Number Eleven" and not says_unsigned(tab)
  expect caption(tab) == "Its architect signed it with 2.10 s of tea."
}

test "a height that changes the tea on offer takes a second press, and any other takes one" {
  set_time_limit(120s)
  pointer = each(Pointer.all)
  (height, tea) = each((19, "1.80 s"), (12, "2.10 s"))
  tab = open_ridden()
  tab.click("Build")
  tab.type("Part", "Wall 1")
  tab.type("Height, m", "{height}")
  press_sign(tab, pointer)
  if height == 19 {
    expect saved_model(tab).work == :unsigned(garden_wall(height: 19)) and says_unsigned(tab)
    expect tab.texts(css("#signing")) == ["Sign it with your 1.80 s, and it never changes."]
    press_sign(tab, pointer)
  }

  expect caption(tab) == "Its architect signed it with {tea} of tea."
  expect saved_design(tab) == garden_wall(height: height)
  expect not says_unsigned(tab) and tab.is_focused("Copy link")
}

// Sign may be disabled as the press begins, so this goes by where it is.
fn press_over_sign(tab: BrowserTab, pointer: Pointer) {
  (bar, button) = (tab.bounding_box(css(".workshop-bar")), tab.bounding_box("Sign"))
  (x, y) = (button.x - bar.x + 10.0, button.y - bar.y + 10.0)
  match pointer {
    :mouse => {
      tab.point_at(css(".workshop-bar"), x, y)
      tab.pointer_down()
      tab.pointer_up()
    }
    :finger => {
      tab.finger_down(css(".workshop-bar"), x, y)
      tab.finger_up()
    }
  }
}

test "whatever is being typed, a press enters it, and signs just if that leaves the offer standing" {
  set_time_limit(5m)
  pointer = each(Pointer.all)
  tab = open_ridden()
  start = ridden_hotel()
  offered = start.models[1].notebook.best_tea()
  var outcomes = Set<Text>()
  for (part, field, text) in entries {
    tab.store(:local, "workshop", json.encode(start))
    tab.click("Build")
    tab.type("Part", part)
    if not text.is_blank() { enter(tab, field, text) }
    entered = saved_model(tab)
    if entered != start.models[1] { tab.click("Undo") }

    tab.type(field, text)
    press_sign(tab, pointer)
    expect saved_design(tab) == entered.design()
    is_standing = not text.is_blank() and entered.notebook.best_tea() == offered
    expect says_unsigned(tab) == not is_standing
    if not is_standing {
      expect saved_model(tab) == entered
      if text.is_blank() { expect not tab.value(field).is_blank() }
      if entered.can_be_signed() { press_sign(tab, pointer) } else { tab.click("OK") }
    }

    expect saved_model(tab).architects_tea() == entered.notebook.best_tea()
    outcomes.add("{is_standing} {entered.notebook.best_tea() == offered} {entered.can_be_signed()}")
  }

  // Some were harmless, some were refused, some changed the tea, and some left none.
  expect outcomes.size == 4
}

test "a press doesn't sign with tea that only came on offer through it" {
  set_time_limit(120s)
  pointer = each(Pointer.all)
  tab = open_ridden()
  tab.click("Build")
  tab.type("Part", "Wall 1")
  enter(tab, "Height, m", "28")
  expect tab.is_disabled("Sign")
  tab.type("Height, m", "16")
  press_over_sign(tab, pointer)
  expect saved_model(tab).work == :unsigned(garden_wall()) and says_unsigned(tab)
  press_over_sign(tab, pointer)
  expect saved_model(tab).architects_tea() == 210
}

test "a press doesn't sign with tea that another tab has changed, whether or not this one has heard" {
  set_time_limit(120s)
  tab = open_ridden()
  var workshop = saved_workshop(tab)
  workshop.redesign(1, garden_wall(height: 19))
  tab.hover("Sign")
  tab.pointer_down()
  tab.store(:local, "workshop", json.encode(workshop), is_heard: each(true, false))
  wait(200ms)
  tab.pointer_up()
  expect saved_model(tab).work == :unsigned(garden_wall(height: 19)) and says_unsigned(tab)
  tab.press_in("Sign", "enter")
  expect saved_model(tab).architects_tea() == 180
}

test "an entry that was settled before the press doesn't hold it up" {
  set_time_limit(120s)
  tab = open_ridden()
  tab.click("Build")
  tab.type("Part", "Wall 1")
  tab.hover("Sign")
  enter(tab, "Height, m", "19")
  enter(tab, "Title", "x".repeat(31))
  if each(true, false) { tab.click("Sign") } else { tab.press_in("Sign", "enter") }
  expect saved_model(tab).architects_tea() == 180
}

test "on a small phone, the notices leave Sign clear for the next press" {
  set_time_limit(120s)
  (width, height) = each((568, 320), (320, 568))
  tab = open_ridden()
  tab.resize(width, height)
  tab.tap("Build")
  tab.type("Title", "x".repeat(31))
  tab.tap("Sign")
  expect says_unsigned(tab)
  tab.tap("Sign")
  expect saved_model(tab).architects_tea() == 210
}

// No such title can be typed, but a link can bring one.
test "a blank title that hasn't been touched doesn't hold up Sign" {
  tab = open_ridden()
  var workshop = saved_workshop(tab)
  workshop.redesign(1, Design { ..garden_wall(), title: each(" ", "\r\n") })
  tab.store(:local, "workshop", json.encode(workshop))
  for target in ["Build", "Title", "Sign"] { tab.click(target) }
  expect saved_model(tab).architects_tea() == 210
}
