import test_tabs { BrowserTab, TestColor, css, wait }

import ./rules/models
import ./rules/ride { Ride }
import ./rules/samples { aimed, garden_wall, signed_garden_wall }
import ./testing/player {
  aim, copy_model, enter, hold, linger, open_model, point_at, pull, ride_at,
}
import ./testing/reading { best, caption, color_at, headline, listed, pixel_of, strip_label }
import ./testing/saving { open_game, open_ridden, open_with_kept, saved_design }

with test_tabs

fn tab_to(tab: BrowserTab, target: Str) {
  for _ in 0..30 {
    if tab.is_focused(target) { return }
    tab.press("tab")
  }

  panic("Tab never gets to {target}")
}

fn key_in(tab: BrowserTab, field: Str, text: Str) {
  tab_to(tab, field)
  tab.press("ctrl+a")
  for c in text.chars {
    tab.press(if c == ' ' { "space" } else { "{c}" })
  }

  tab.press("enter")
}

test "Garden Wall can be built by keyboard alone" {
  set_time_limit(120s)
  tab = open_game()
  for target in ["Workshop", css(".originals button", text: "The Open Slope")] {
    tab_to(tab, target)
    tab.press("enter")
  }

  key_in(tab, "Title", "Garden Wall")
  key_in(tab, "Height, m", "45")
  tab_to(tab, "Add a wall")
  tab.press("n")
  for _ in 0..6 { tab.press("up") }
  expect caption(tab) == "Terrace: 15 m high"
  tab.press("w")
  for key in ["shift+right", "left", "left", "left", "left"] { tab.press(key) }
  key_in(tab, "Height, m", "16")
  tab_to(tab, "Made of")
  tab.press("down")
  expect headline(tab) == "Garden Wall"
  expect caption(tab) == "Wall 1: cork, 50 to 56 m across and 0 to 16 m up"
  expect saved_design(tab) == garden_wall()
  wait(200ms)
  expect color_at(tab, (53.0, 15.0), canvas: "#backdrop").b < 140
  tab_to(tab, "Bend")
  tab.press("enter")
  expect listed(tab) == ["Her ride 8.61 s"]
}

test "Enter flips a door's switch and stays on it, and Space there sends her off" {
  set_time_limit(120s)
  tab = open_with_kept([:unsigned(garden_wall())])
  for key in ["b", "d"] { tab.press(key) }
  expect caption(tab).ends_with("15°/s counterclockwise")
  tab_to(tab, "Clockwise")
  for way in ["clockwise", "counterclockwise"] {
    tab.key_down("enter")
    tab.key_repeat("enter")
    tab.key_up("enter")
    expect caption(tab).ends_with("15°/s {way}") and headline(tab) == "Garden Wall"
    expect tab.is_focused("Clockwise") and tab.is_checked("Clockwise") == (way == "clockwise")
  }

  tab.press("ctrl+z")
  expect caption(tab).ends_with("15°/s clockwise") and tab.is_checked("Clockwise")
  before = saved_design(tab)
  tab_to(tab, "Clockwise")
  tab.press("space")
  expect headline(tab) == "She's off" and saved_design(tab) == before
}

// The names of the panel's controls, which Tab has to go through without missing one.
fn controls_by_tab(tab: BrowserTab) -> List<Text> {
  tab.focus("Title")
  List.filled_by(tab.count(css(".drafting :is(input, select, button):enabled")), _ => {
    name = tab.name_of(css(".drafting :focus"))
    tab.press("tab")
    name
  })
}

// This finds the controls on the page, so it covers any that's added.
test "every control for building does something with an arrow or Enter, and Tab goes on from it" {
  set_time_limit(5m)
  tab = open_with_kept([:unsigned(garden_wall())])
  tab.resize(390, 844)
  for key in ["b", "g", "d"] { tab.press(key) }
  start = saved_design(tab)
  var tried = Set<Text>()
  for part in ["Wall 1", "Gap 1", "Door 1"] {
    tab.type("Part", part)
    for control in controls_by_tab(tab).filter(it => not tried.has(it)) {
      tried.add(control)
      tab.type("Part", part)
      tab.focus(control)
      if control == "Title" { tab.press("x") }
      before = (start, caption(tab))
      expect ["up", "down", "enter"].any(key => {
        tab.press(key)
        (saved_design(tab), caption(tab)) != before
      })

      expect tab.is_visible("Title") and (tab.is_focused(control) or tab.is_disabled(control))
      tab.press("tab")
      expect tab.count(css("footer :focus")) == 1
      tab.focus(css("#scene"))
      if saved_design(tab) != start {
        tab.press(if control == "Undo" { "ctrl+shift+z" } else { "ctrl+z" })
      }

      expect saved_design(tab) == start
    }
  }

  expect ["Made of", "Clockwise", "Remove", "Undo"].all(it => tried.has(it))
}

test "a new title changes no score, and a higher wall spills the best run until it's undone" {
  set_time_limit(120s)
  tab = open_with_kept([:unsigned(garden_wall())])
  ride_at(tab, 50, 2100ms)
  tab.click("Build")
  for title in ["Orchard Wall", "Garden Wall"] { enter(tab, "Title", title) }
  tab.type("Part", "Wall 1")
  enter(tab, "Height, m", "16.1")
  tab.click("Bend")
  expect best(tab) == "best 2.10 s" and listed(tab) == ["Her ride 8.61 s", "No. 1: 6.39 s ★"]
  tab.click("Build")
  enter(tab, "Height, m", "22")
  tab.click("Bend")
  expect best(tab) == "of tea" and listed(tab) == ["Her ride 8.61 s", "No. 1: spilled"]
  expect tab.is_disabled("Sign")
  expect strip_label(tab) == "Your strip, aimed 50° down, with 0 pins"
  linger(tab, 0s)
  wait(6s)
  expect headline(tab) == "Mind the architecture"

  // The spill was the ramp's latest ride, but the best run is still there.
  for target in ["Build", "Undo", "Bend"] { tab.click(target) }
  expect saved_design(tab) == garden_wall() and best(tab) == "best 2.10 s"
  expect listed(tab) == ["Her ride 8.61 s", "No. 1: 6.39 s ★"]
}

test "what's typed stops at the limits, and every step can be undone and done again" {
  set_time_limit(120s)
  tab = open_game()
  copy_model(tab, "The Open Slope")
  var designs: List<Design> = [saved_design(tab)]
  for (button, field, text, shown) in [
    ("", "Height, m", "1e300", ""),
    ("", "Height, m", "12", "Roof: 30 m high"),
    ("Add a gap", "Width, m", "99", "Gap 1: 45 to 75 m across"),
    ("Add a gap", "Left, m", "50", "Gap 2: 31 to 41 m across"),
    ("Add a wall", "Base, m", "7.4", "Wall 1: card, 47 to 53 m across and 7.5 to 17.5 m up"),
    (
      "Add a door",
      "Speed, °/s",
      "2.5",
      "Door 1: 65 m across, 15 m up, radius 8 m, 5°/s counterclockwise",
    ),
    ("", "Radius, m", "40", "Door 1: 65 m across, 15 m up, radius 12 m, 5°/s counterclockwise"),
  ] {
    if button != "" {
      tab.click(button)
      designs.push(saved_design(tab))
    }

    enter(tab, field, text)
    if shown == "" { continue }
    expect caption(tab) == shown
    designs.push(saved_design(tab))
  }

  expect tab.value("Radius, m") == "12" and tab.is_disabled("Add a gap")
  tab.click("Clockwise")
  expect caption(tab).ends_with("5°/s clockwise")
  designs.push(saved_design(tab))
  tab.click("Remove")
  expect saved_design(tab).plan.doors == [] and tab.is_disabled("Remove")
  for design in designs.reversed() {
    tab.click("Undo")
    expect saved_design(tab) == design
  }

  expect tab.is_disabled("Undo")
  tab.press("ctrl+shift+z")
  expect saved_design(tab) == designs[1]
}

test "Build and Bend each have their own Undo, which lasts until the model is left" {
  set_time_limit(120s)
  tab = open_ridden()
  aim(tab, 45)
  tab.click("Build")
  tab.type("Part", "Wall 1")
  enter(tab, "Height, m", "12")
  for target in ["Bend", "Undo"] { tab.click(target) }
  expect strip_label(tab).contains("44°") and saved_design(tab) == garden_wall(height: 12)
  for target in ["Build", "Undo"] { tab.click(target) }
  expect saved_design(tab) == garden_wall()
  enter(tab, "Height, m", "14")
  open_model(tab, 1)
  for target in ["Workshop", css(".workshop .title")] { tab.click(target) }
  expect saved_design(tab) == garden_wall(height: 14) and tab.is_disabled("Undo")
  tab.click("Build")
  tab.type("Part", "Wall 1")
  expect tab.value("Height, m") == "14" and tab.is_disabled("Undo")
}

test "a title loses the spaces at its ends" {
  tab = open_ridden()
  tab.click("Build")
  enter(tab, "Title", "  Orchard Wall  ")
  expect tab.value("Title") == "Orchard Wall" and headline(tab) == "Orchard Wall"
  expect saved_design(tab).title == "Orchard Wall" and best(tab) == "best 2.10 s"
}

test "a title that's empty or too long is turned down" {
  set_time_limit(120s)
  tab = open_with_kept([:unsigned(garden_wall())])
  tab.click("Build")
  enter(tab, "Title", each("", "   ", "x".repeat(31)))
  expect tab.is_visible("A title has 1 to 30 characters.") and tab.value("Title") == "Garden Wall"
}

test "nothing can be built during a round, or on a signed model, or on the shelf" {
  set_time_limit(120s)
  tab = open_with_kept([:signed(signed_garden_wall()), :unsigned(garden_wall())])
  saved = tab.stored(:local, "workshop")
  for key in ["b", "space", "b", "w"] { tab.press(key) }
  expect headline(tab) == "She's off" and tab.is_disabled("Build") and not tab.is_visible("Title")
  for target in [css(".workshop li:first-child .title"), ""] {
    if target == "" {
      tab.click(css("[role=tab]:first-of-type"))
    } else {
      tab.click("Workshop")
      tab.click(target)
    }

    for key in ["b", "w"] { tab.press(key) }
    expect not tab.is_visible("Build") and not tab.is_visible("Title")
  }

  expect tab.stored(:local, "workshop") == saved
}

test "a change in another tab calls off a ride, and can't be undone from here" {
  set_time_limit(120s)
  rider = open_with_kept([:unsigned(garden_wall())])
  builder = open_game()
  for key in ["b", "g", "backspace", "b"] { rider.press(key) }
  aim(rider, 50)
  linger(rider, 2200ms)
  for key in ["b", "n", "n", "shift+up"] { builder.press(key) }
  wait(7s)
  expect headline(rider) == "Garden Wall" and listed(rider).size == 1
  rider.click("Build")
  expect rider.is_disabled("Undo") and saved_design(rider).plan.walls[0].bottom == 10
}

// Every control is on the screen, and neither they nor the caption are over the model.
fn expect_all_in_the_clear(tab: BrowserTab) {
  stage = tab.bounding_box(css("#scene"))
  for box in tab.bounding_boxes(css("main button, main input, main select")) {
    expect box.x >= 0.0 and box.x + box.width <= 390.0 and box.y + box.height <= 844.0
    expect not box.overlaps(stage)
  }

  words = tab.bounding_box(css(".caption"))
  expect words.y + words.height < stage.y + pixel_of(tab, (50.0, 52.0)).y
}

fn swipe_in_the_clear(tab: BrowserTab, from: (F64, F64), to: (F64, F64)) {
  stage = tab.bounding_box(css("#scene"))
  hold(tab, from, to)
  expect_all_in_the_clear(tab)
  expect tab.bounding_box(css("#scene")) == stage
  tab.finger_up()
}

test "Garden Wall can be built by dragging on a phone" {
  set_time_limit(120s)
  tab = open_game()
  tab.resize(390, 844, pixel_ratio: 3.0)
  copy_model(tab, "The Open Slope")
  enter(tab, "Title", "Garden Wall")
  tab.tap("Add a wall")
  swipe_in_the_clear(tab, (-4.0, 48.0), (-4.0, 45.0))
  swipe_in_the_clear(tab, (107.0, 12.0), (107.0, 15.0))
  swipe_in_the_clear(tab, (50.0, 5.0), (53.0, 3.0))

  // The wall is too small for the grip to be right on its top.
  swipe_in_the_clear(tab, (53.0, 12.0), (53.0, 18.0))
  tab.type("Made of", "cork")
  expect saved_design(tab) == garden_wall()
  enter(tab, "Title", "W".repeat(30))
  tab.tap("Add a door")
  swipe_in_the_clear(tab, (65.0, 15.0), (65.0, 60.0))
  expect caption(tab).starts_with("Door 1: 65 m across, 42 m up")
}

test "a shaky tap chooses a piece without moving it, but a drag can come back to half a meter" {
  set_time_limit(120s)
  tab = open_with_kept([:unsigned(garden_wall())])
  tab.resize(390, 844)
  tab.click("Build")
  at = pixel_of(tab, (53.0, 8.0))
  for (moves, shown) in [([3.0, -2.0], "50 to 56 m"), ([12.0, 1.5], "50.5 to 56.5 m")] {
    tab.finger_down(css("#scene"), at.x, at.y)
    for pixels in moves { tab.finger_move(css("#scene"), at.x + pixels, at.y) }
    tab.finger_up()
    expect caption(tab) == "Wall 1: cork, {shown} across and 0 to 16 m up"
  }
}

test "with the terrace at 20 m, a drag of the roof stops at 30 m" {
  set_time_limit(120s)
  tab = open_game()
  copy_model(tab, "The Open Slope")
  pull(tab, (107.0, 12.0), (107.0, 20.0))
  pull(tab, (-4.0, 48.0), (-4.0, 10.0))
  expect caption(tab) == "Roof: 30 m high"
  tab.click("Bend")
  expect listed(tab) == ["Her ride 14.35 s"]
}

// The bead is the one at 5.5 s on the 50° ramp.
fn has_thread(tab: BrowserTab) -> Bool {
  wait(200ms)
  bead = Ride.down(garden_wall().model(), aimed(50)).poses[550].at
  color_at(tab, (bead.x, bead.y)) == TestColor { r: 224, g: 17, b: 157, a: 255 }
}

test "a drag shows the model as it goes, and hides the threads until it ends" {
  set_time_limit(120s)
  tab = open_with_kept([:unsigned(garden_wall())])
  ride_at(tab, 50, 2200ms)
  tab.click("Build")
  saved = tab.stored(:local, "workshop")
  for ending in ["escape", "back", "drop"] {
    expect has_thread(tab)
      and best(tab) == "best 2.20 s"
      and tab.stored(:local, "workshop") == saved
    point_at(tab, (53.0, 8.0))
    tab.pointer_down()
    point_at(tab, (23.0, 8.0))
    expect caption(tab) == "Wall 1: cork, 20 to 26 m across and 0 to 16 m up"
    expect not has_thread(tab) and best(tab) == "of tea" and tab.value("Left, m") == "20"
    expect color_at(tab, (23.0, 15.0), canvas: "#backdrop").b < 140
    if ending == "escape" { tab.press("escape") }
    if ending == "back" { point_at(tab, (53.1, 8.0)) }
    tab.pointer_up()
  }

  expect has_thread(tab) and best(tab) == "best 2.20 s"
  expect saved_design(tab).plan.walls[0].left == 40
  tab.click("Undo")
  expect saved_design(tab) == garden_wall() and tab.is_disabled("Undo")
}

test "sending her off in the middle of a drag leaves the piece where it is" {
  tab = open_with_kept([:unsigned(garden_wall())])
  tab.click("Build")
  point_at(tab, (53.0, 8.0))
  tab.pointer_down()
  point_at(tab, (23.0, 8.0))
  tab.press("space")
  point_at(tab, (83.0, 8.0))
  tab.pointer_up()
  expect headline(tab) == "She's off" and saved_design(tab).plan.walls[0].left == 40
}

test "random steps in the workshop never make the page panic" {
  set_time_limit(180s)
  tab = open_with_kept([:signed(signed_garden_wall()), :unsigned(Design.of(models.all[7]))])
  tab.click("Build")
  tab.run_random_steps(40)
}
