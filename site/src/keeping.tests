// Rides outlast a change to their model, as the page shows them.
import test_tabs { BrowserTab, css, wait }

import ./rules/model { Material }
import ./rules/ride { Ride }
import ./rules/samples { aimed, garden_wall }
import ./rules/thread { beads_along }
import ./testing/player { enter, point_at, pull, ride_at }
import ./testing/reading {
  best, caption, color_at, headline, kept_models, listed, listed_colors, marks, strip_label,
}
import ./testing/saving { open_game, open_ridden, open_saved, saved_design }

with test_tabs

const first = ("No. 1: 6.39 s ★", "background-color: rgb(224, 17, 157);")
const second = ("No. 2: 6.72 s", "background-color: rgb(26, 63, 224);")

fn expect_both_rides(tab: BrowserTab) {
  expect listed_colors(tab) == [first, second] and best(tab) == "best 2.10 s"
}

// Does something to the first wall, and goes back to the list.
fn with_wall(tab: BrowserTab, step: fn()) {
  tab.click("Build")
  tab.type("Part", "Wall 1")
  step()
  tab.click("Bend")
}

fn make_card(tab: BrowserTab) { with_wall(tab, () => tab.type("Made of", "card")) }

fn set_height(tab: BrowserTab, meters: Int) {
  with_wall(tab, () => enter(tab, "Height, m", "{meters}"))
}

test "making the wall card leaves the threads, the best and the strip as they were" {
  set_time_limit(120s)
  tab = open_ridden()
  expect_both_rides(tab)
  make_card(tab)
  expect saved_design(tab).plan.walls[0].material == Material.card
  expect_both_rides(tab)
  expect tab.is_enabled("Sign")
    and tab.is_visible("Sign it with your 2.10 s, and it never changes.")
  expect strip_label(tab) == "Your strip, aimed 40° down, with 0 pins"
  tab.click(first.0)
  expect strip_label(tab) == "Your strip, aimed 50° down, with 0 pins"
}

// Each key is pressed while building, and has to change the model.
fn expect_rides_outlast(tab: BrowserTab, keys: [Str]) {
  for key in keys {
    before = saved_design(tab)
    for it in ["b", key, "b"] { tab.press(it) }
    expect saved_design(tab) != before
    expect_both_rides(tab)
  }
}

test "the rides outlast each step, Undo and Redo, and a reload, and show in a second tab" {
  set_time_limit(180s)
  tab = open_ridden()
  other = open_game()
  expect_rides_outlast(tab, ["w"])
  tab.click("Build")
  enter(tab, "Left, m", "20")
  expect caption(tab) == "Wall 2: card, 20 to 26 m across and 0 to 10 m up"
  tab.click("Bend")
  expect_both_rides(tab)
  set_height(tab, 12)
  expect_both_rides(tab)
  finished = saved_design(tab)
  expect_rides_outlast(tab, ["ctrl+z"; 3])
  expect saved_design(tab) == garden_wall()
  expect_rides_outlast(tab, ["ctrl+shift+z"; 3])
  expect saved_design(tab) == finished
  expect_rides_outlast(tab, ["left"])
  tab.reload()
  for it in [tab, other] { expect_both_rides(it) }
}

// Looks at each thread's bead for 4.5 s.
fn drawn_threads(tab: BrowserTab) -> Int {
  wait(200ms)
  [(50, first.1), (40, second.1)].count(((degrees, style)) => {
    bead = beads_along(Ride.down(garden_wall().model(), aimed(degrees)).path())[8]
    drawn = color_at(tab, (bead.x, bead.y))
    style.contains("rgb({drawn.r}, {drawn.g}, {drawn.b})")
  })
}

test "both threads are drawn again when a drag is canceled, and when it's dropped" {
  set_time_limit(120s)
  tab = open_ridden()
  tab.click("Build")
  tab.type("Part", "Wall 1")
  for height in [16, 12] {
    point_at(tab, (53.0, 16.0))
    tab.pointer_down()
    point_at(tab, (53.0, 12.0))
    expect caption(tab).ends_with("0 to 12 m up") and drawn_threads(tab) == 0
    if height == 16 { tab.press("escape") }
    tab.pointer_up()
    expect saved_design(tab) == garden_wall(height: height)
    expect drawn_threads(tab) == 2 and best(tab) == "best 2.10 s"
  }
}

test "a model can be signed and sent after a finishing touch, with no other ride" {
  set_time_limit(120s)
  tab = open_ridden()
  make_card(tab)
  set_height(tab, 12)
  tab.click("Sign")
  expect caption(tab) == "Its architect signed it with 2.10 s of tea."
  expect marks(tab) == ["1.68 s", "2.05 s"] and kept_models(tab) == ["Garden Wall: 3 cups"]
  expect_both_rides(tab)

  fragment = tab.value("Link").cut('#').1 else panic("it has no fragment")
  tab.close()
  friend = open_game(address: "/#{fragment}", browser: "friend")
  wall = saved_design(friend).plan.walls[0]
  expect wall.material == Material.card and wall.top == 2 * 12
  expect marks(friend) == ["1.68 s", "2.05 s"] and listed(friend) == ["Her ride 8.61 s"]
}

test "after the wall is removed, the sixth ramp pushes out No. 2" {
  set_time_limit(240s)
  tab = open_ridden()
  for (degrees, tea) in [(30, 1200ms), (24, 800ms), (35, 1s)] { ride_at(tab, degrees, tea) }
  expect headline(tab) == "0.65 s early"
  with_wall(tab, () => tab.click("Remove"))
  later: List<Text> = ["No. 3: 7.26 s", "No. 4: 7.74 s", "No. 5: 6.96 s"]
  expect saved_design(tab).plan.walls == []
  expect listed(tab)[1..] == ["No. 1: 6.39 s ★", "No. 2: 6.72 s"] + later
  ride_at(tab, 45, 2s)
  expect listed(tab)[1..] == ["No. 1: 6.39 s ★"] + later + ["No. 6: 6.53 s"]
  expect best(tab) == "best 2.10 s"
}

test "a copy of a changed model starts afresh, and the original keeps its threads" {
  set_time_limit(120s)
  tab = open_ridden()
  make_card(tab)
  for target in ["Workshop", "Copy Garden Wall", "Bend"] { tab.click(target) }
  expect strip_label(tab).ends_with("17° down, with 0 pins") and listed(tab) == ["Her ride 8.61 s"]
  expect best(tab) == "of tea" and tab.is_disabled("Sign")
  for target in ["Workshop", css(".workshop li:first-child .title")] { tab.click(target) }
  expect_both_rides(tab)
}

test "a wall in the best run's way moves the star, in every tab, and the new best signs it" {
  set_time_limit(120s)
  tab = open_ridden()
  other = open_game()
  set_height(tab, 19)
  tab.reload()
  for it in [tab, other] {
    expect listed_colors(it) == [("No. 1: spilled", first.1), ("No. 2: 6.72 s ★", second.1)]
    expect best(it) == "best 1.80 s"
  }

  tab.click("Sign")
  expect caption(tab) == "Its architect signed it with 1.80 s of tea."
}

// From 48 m, No. 1 is 0.13 s behind her. From 40 m, she takes 9.31 s, and both rides are early.
test "a new roof gives the rides new times and teas, and leaves no best if they all miss" {
  set_time_limit(120s)
  tab = open_ridden()
  tab.click("Build")
  pull(tab, (-4.0, 45.0), (-4.0, 48.0))
  tab.click("Bend")
  expect listed(tab) == ["Her ride 8.28 s", "No. 1: 6.31 s ★", "No. 2: 6.64 s"]
  expect best(tab) == "best 1.97 s"
  tab.click("Build")
  enter(tab, "Height, m", "40")
  tab.click("Bend")
  expect listed(tab).size == 3 and not tab.has_text(css(".spools"), "★")
  expect best(tab) == "of tea" and tab.is_disabled("Sign")
  for target in ["Build", "Undo", "Undo", "Bend"] { tab.click(target) }
  expect_both_rides(tab)
}

fn numbers(tab: BrowserTab) -> List<Int> {
  listed(tab)[1..].filter_map(it => it.strip_prefix("No. ")?.cut(':').0.to_int())
}

test "a best that a change spoiled is held through later rides, until the signed model is ridden" {
  set_time_limit(5m)
  tab = open_ridden()
  for (degrees, tea) in [(30, 1200ms), (24, 800ms), (35, 1s)] { ride_at(tab, degrees, tea) }
  set_height(tab, 19)
  ride_at(tab, 33, 200ms)
  six = listed_colors(tab)
  expect six.map(it => it.0) == [
    "No. 1: spilled",
    "No. 2: 6.72 s ★",
    "No. 3: 7.26 s",
    "No. 4: 7.74 s",
    "No. 5: 6.96 s",
    "No. 6: 7.07 s",
  ]

  expect Set.of(six.map(it => it.1)).size == 6
  is_reloaded = each(false, true)
  if is_reloaded { tab.reload() }
  expect listed_colors(tab) == six
  ride_at(tab, 28, 200ms)
  expect numbers(tab) == [1, 2, 4, 5, 6, 7] and listed(tab).last() == "No. 7: 7.40 s"
  if is_reloaded {
    set_height(tab, 16)
  } else {
    for target in ["Build", "Undo", "Bend"] { tab.click(target) }
  }

  expect numbers(tab) == [1, 2, 4, 5, 6, 7]
  expect listed_colors(tab)[0] == first and best(tab) == "best 2.10 s"
  ride_at(tab, 45, 2s)
  expect numbers(tab) == [1, 2, 5, 6, 7, 8] and listed(tab).last() == "No. 8: 6.53 s"
  tab.click("Sign")
  expect caption(tab) == "Its architect signed it with 2.10 s of tea."
  expect numbers(tab) == [1, 2, 5, 6, 7, 8]
  ride_at(tab, 45, 2s)
  expect numbers(tab) == [1, 5, 6, 7, 8]
}

test "a best that has its star back before the next ride isn't held in reserve" {
  set_time_limit(240s)
  tab = open_ridden()
  for (degrees, tea) in [(30, 1200ms), (24, 800ms), (35, 1s)] { ride_at(tab, degrees, tea) }
  for meters in [19, 16] { set_height(tab, meters) }
  ride_at(tab, 55, 2300ms)
  expect numbers(tab) == [3, 4, 5, 6] and listed(tab).last() == "No. 6: 6.27 s ★"
  expect best(tab) == "best 2.30 s"
}

// The game wrote this after five rides, raising the wall to 19 m, and a sixth ride.
const six_rides = `{"models":[[1,{"work":{"unsigned":{"title":"Garden Wall",`
  + `"plan":{"roof":90,"terrace":30,`
  + `"walls":[{"left":100,"right":112,"bottom":0,"top":38,"material":"cork"}],`
  + `"gaps":[],"doors":[]}}},`
  + `"notebook":{"draft":{"aim":33,"pins":[]},`
  + `"recent":[{"number":3,"ramp":{"aim":30,"pins":[]},"release":120,"tea":120},`
  + `{"number":4,"ramp":{"aim":24,"pins":[]},"release":80,"tea":80},`
  + `{"number":5,"ramp":{"aim":35,"pins":[]},"release":100},`
  + `{"number":6,"ramp":{"aim":33,"pins":[]},"release":20}],`
  + `"best":{"number":2,"ramp":{"aim":40,"pins":[]},"release":180,"tea":180},`
  + `"displaced_best":{"number":1,"ramp":{"aim":50,"pins":[]},"release":210},`
  + `"palette":{"dyes":[{"ramp":{"aim":50,"pins":[]},"color":1},`
  + `{"ramp":{"aim":40,"pins":[]},"color":2},{"ramp":{"aim":30,"pins":[]},"color":3},`
  + `{"ramp":{"aim":24,"pins":[]},"color":4},{"ramp":{"aim":35,"pins":[]},"color":5},`
  + `{"ramp":{"aim":33,"pins":[]},"color":0}]}}}]],"next_number":2}`

test "a save with a run in reserve opens with its six threads, and gives that run back" {
  set_time_limit(120s)
  tab = open_saved("workshop", six_rides, on_model: "workshop-1")
  expect listed_colors(tab) == [
    ("No. 1: spilled", first.1),
    ("No. 2: 6.72 s ★", second.1),
    ("No. 3: 7.26 s", "background-color: rgb(255, 242, 0);"),
    ("No. 4: 7.74 s", "background-color: rgb(0, 163, 46);"),
    ("No. 5: 6.96 s", "background-color: rgb(44, 203, 255);"),
    ("No. 6: 7.07 s", "background-color: rgb(23, 23, 28);"),
  ]

  set_height(tab, 16)
  expect listed_colors(tab)[..2] == [first, second] and best(tab) == "best 2.10 s"
}
