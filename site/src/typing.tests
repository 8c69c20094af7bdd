// Touching the model while something is still being typed.
import json
import test_tabs { css }

import ./rules/design { Design }
import ./rules/samples { garden_wall }
import ./testing/hotel { entries, ridden_hotel }
import ./testing/player { swipe, tap_at }
import ./testing/reading { caption }
import ./testing/saving { open_ridden, saved_design }

with test_tabs

test "what's typed for the wall is entered before a finger chooses the roof or drags the terrace" {
  set_time_limit(120s)
  tab = open_ridden()
  tab.resize(390, 844)
  tab.tap("Build")
  tap_at(tab, (53.0, 8.0))
  tab.tap("Height, m")
  tab.type("Height, m", "12")
  tap_at(tab, (-4.0, 45.0))
  expect saved_design(tab) == garden_wall(height: 12) and caption(tab) == "Roof: 45 m high"

  tap_at(tab, (53.0, 6.0))
  tab.type("Left, m", "30")
  swipe(tab, (107.0, 15.0), (107.0, 17.0))
  expect caption(tab) == "Terrace: 17 m high"
  for (terrace, left) in [(17, 30), (15, 30), (15, 50)] {
    plan = saved_design(tab).plan
    expect plan.terrace == 2 * terrace
    expect (plan.walls[0].left, plan.walls[0].right) == (2 * left, 2 * (left + 6))
    tab.tap("Undo")
  }
}

test "whatever is being typed, a finger's drag does just what it would after Enter" {
  set_time_limit(5m)
  tab = open_ridden()
  tab.resize(390, 844)
  tab.store(:local, "workshop", json.encode(ridden_hotel()))
  tab.tap("Build")
  start = saved_design(tab)
  for (part, field, text) in entries {
    // Each is what the drag leaves, and then what each Undo does.
    histories = [true, false].map(presses_enter => {
      tab.type("Part", part)
      if presses_enter { player.enter(tab, field, text) } else { tab.type(field, text) }
      swipe(tab, (107.0, 28.0), (107.0, 25.0))
      expect caption(tab).starts_with("Terrace") and not tab.value("Height, m").is_blank()
      var designs: List<Design> = [saved_design(tab)]
      while designs.last() != start {
        tab.press("ctrl+z")
        designs.push(saved_design(tab))
        expect designs.size <= 3
      }

      designs
    })

    expect histories[1] == histories[0]
  }
}

test "a finger on anything else that takes the fields away enters what's typed too" {
  set_time_limit(120s)
  tab = open_ridden()
  tab.resize(390, 844)
  for i, target in ["Add a gap", "Bend", "Send her off", css("[role=tab]:first-of-type")] {
    tab.press("escape")
    tab.tap("Build")
    tab.type("Part", "Wall 1")
    tab.type("Height, m", "{10 + i}")
    tab.tap(target)
    expect saved_design(tab).plan.walls[0].top == 2 * (10 + i)
  }
}

test "a blank measurement is put back when a finger presses the same part" {
  set_time_limit(120s)
  tab = open_ridden()
  tab.tap("Build")
  tab.type("Part", "Wall 1")
  for (to, left) in [(53.0, "50"), (43.0, "40")] {
    tab.type("Left, m", "")
    swipe(tab, (53.0, 8.0), (to, 8.0))
    expect tab.value("Left, m") == left
  }
}
