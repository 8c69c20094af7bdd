// Pressing Sign while something is still being typed.
import json
import test_tabs { BrowserTab, css }

import ./building { saved_design }
import ./player { caption, headline, listed, open_ridden }
import ./rules/kept { Kept }
import ./rules/samples { garden_wall }
import ./rules/workshop { Workshop }

with test_tabs

type Pointer = mouse | finger

fn press_sign(tab: BrowserTab, pointer: Pointer) {
  match pointer {
    :mouse => tab.click("Sign")
    :finger => tab.tap("Sign")
  }
}

fn saved_model(tab: BrowserTab) -> Kept {
  json.decode<Workshop>(tab.stored(:local, "workshop") else "").models[1]
}

fn says_unsigned(tab: BrowserTab) -> Bool { tab.screen().contains("The model wasn't signed") }

test "a press that refuses the title doesn't sign, and one that takes it does" {
  set_time_limit(120s)
  pointer = each(Pointer.all)
  tab = open_ridden()
  tab.click("Build")
  tab.type("Title", "The Garden Wall at Number Eleven")
  press_sign(tab, pointer)
  expect saved_model(tab).work == :unsigned(garden_wall()) and tab.value("Title") == "Garden Wall"
  expect tab.is_visible("A title has 1 to 30 characters.") and says_unsigned(tab)
  tab.click("Bend")
  expect listed(tab)[1..] == ["No. 1: 6.39 s ★", "No. 2: 6.72 s"]
  tab.click("Build")
  tab.type("Title", "Number Eleven")
  press_sign(tab, pointer)
  expect headline(tab) == "Number Eleven" and not says_unsigned(tab)
  expect caption(tab) == "Its architect signed it with 2.10 s of tea."
}

test "a height that changes the tea on offer takes a second press, and any other takes one" {
  set_time_limit(120s)
  pointer = each(Pointer.all)
  (height, tea) = each((19, "1.80 s"), (12, "2.10 s"))
  tab = open_ridden()
  tab.click("Build")
  tab.type("Part", "Wall 1")
  tab.type("Height, m", "{height}")
  press_sign(tab, pointer)
  if height == 19 {
    expect saved_model(tab).work == :unsigned(garden_wall(height: 19)) and says_unsigned(tab)
    expect tab.texts(css("#signing")) == ["Sign it with your 1.80 s, and it never changes."]
    press_sign(tab, pointer)
  }

  expect caption(tab) == "Its architect signed it with {tea} of tea."
  expect saved_design(tab) == garden_wall(height: height)
  expect not says_unsigned(tab) and tab.is_focused("Copy link")
}
