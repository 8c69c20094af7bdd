import json
import test_tabs { BrowserTab, css, wait }

import ./keys
import ./rules/models
import ./rules/notebook { Notebook }
import ./rules/ramp { Ramp }
import ./rules/samples { garden_wall }
import ./rules/ticks { time_text }
import ./rules/model { Model }
import ./testing/player { aim, bend_swoop, linger, open_model, pull, ride_at }
import ./testing/reading {
  best, caption, color_at, headline, kept_models, listed, marks, strip_label, timer,
}
import ./testing/saving { open_game, open_ridden, open_with_answer, saved_design, saved_workshop }

with test_tabs

fn meets_on(index: Int) -> Bool {
  tab = open_with_answer(models.all[index])

  // These tests have a frame every 20 ticks.
  linger(tab, 200ms * (models.architects_teas[index] / 20))
  wait(7s)

  // The browser has to time the ride just as the build did, when it worked out the architect's tea.
  time = time_text(Ride.of_friend(models.all[index]).ticks() - models.architects_teas[index])
  headline(tab).starts_with("Together") and caption(tab).contains("Your ride took {time}.")
}

test "every model can be won in the page itself" {
  set_time_limit(5m)
  expect meets_on(each(0..models.all.size))
}

test "the ramp that gets through the door is caught by it after too much tea" {
  set_time_limit(120s)
  tab = open_with_answer(models.all[6])
  linger(tab, 5s)
  wait(5s)
  expect headline(tab) == "Caught by the door"
}

test "the gauge doesn't say when to let go if that would mean hitting the door" {
  set_time_limit(120s)
  tab = open_with_answer(Model { ..models.all[6], answer: Ramp.through(82, [(560, 120)]) })
  linger(tab, 3400ms)
  wait(5s)
  expect headline(tab) == "Caught by the door" and tab.count(css(".band")) == 0
}

fn expect_door_penciled_at(tab: BrowserTab, degrees: F64) {
  for off in [0.0, -9.0, 9.0] {
    way = Vector.at_angle((degrees + off).to_radians())
    ray = List.filled_by(8, i => way * (7.0 + F64(i) / 8.0))
    expect ray.any(it => color_at(tab, (56.0 + it.x, 14.0 + it.y)).a > 100) == (off == 0.0)
  }
}

// With 3.34 s of tea, the sledge passes the hub at about 7.6 s, when the door has turned 129°.
test "the pencil shows the door as the sledge will find it" {
  expect_door_penciled_at(open_with_answer(models.all[6]), 39.0)
}

// The first is caught after 8.68 s on its way into the doorstep, and the second after 7.82 s, when
// it's well past the hub.
test "the pencil shows a door that catches the sledge where it does so" {
  (ramp, degrees) =
    each((Ramp.through(none, [(400, 200), (540, 10)]), 57.6), (Ramp.through(80, []), 42.9))
  expect_door_penciled_at(open_with_answer(Model { ..models.all[6], answer: ramp }), degrees)
}

test "the game goes on when the browser's storage is full" {
  set_time_limit(120s)
  tab = open_with_answer(models.all[0])
  tab.set_storage_full(true)
  linger(tab, 2s)
  wait(6s)
  expect best(tab) == "best 2.00 s"
}

test "a tab that was left open doesn't save its old strip over one that's bent in another" {
  set_time_limit(120s)
  (idle, busy) = (open_game(), open_game())
  bend_swoop(busy)
  open_model(idle, 2)
  open_model(idle, 1)
  busy.reload()
  expect strip_label(busy) == "Your strip, aimed 82° down, with 1 pin"
}

// Another tab saves a strip, and then this one takes a step.
fn expect_last_bend_is_saved(tab: BrowserTab, step: fn()) {
  theirs = Ramp.through(77, [(333, 111)])
  tab.store(:local, "notebooks", "\{\"open-slope\":\{\"draft\":{json.encode(theirs)}}}")
  before = strip_label(tab)
  step()
  saved = json.decode<Map<Text, Notebook>>(tab.stored(:local, "notebooks") else "")["open-slope"]
  if strip_label(tab) == before {
    expect saved.draft == theirs
  } else {
    expect saved.draft != theirs and strip_label(tab).contains("with {saved.draft.pins.size} pin")
  }
}

test "every key and every press saves the strip if it bent it, and otherwise leaves what's saved" {
  set_time_limit(120s)
  tab = open_game()
  for command in keys.commands {
    expect_last_bend_is_saved(tab, () => tab.press(command.keys.replace("mod", "ctrl")))
  }

  for button in [
    "Close", "Straighten", "Undo", "Send her off", "Let go", "Back to the roof", "Undo",
  ] {
    expect_last_bend_is_saved(tab, () => tab.click(button))
  }

  // These take hold of the bare strip, of thin air, and of a pin that stays where it is.
  for from in [(50.0, 30.0), (80.0, 45.0), (50.0, 12.0)] {
    expect_last_bend_is_saved(tab, () => pull(tab, from, (50.0, 12.0)))
  }
}

test "the help calls off a round before letting go, and the workshop's list calls off a ride too" {
  set_time_limit(120s)
  button = each("How to play", "Workshop")
  tab = open_ridden()
  before = listed(tab)
  tab.click("Send her off")
  wait(1s)
  for target in [button, "Close"] { tab.click(target) }
  expect headline(tab) == "Garden Wall" and timer(tab) == "0.00 s" and listed(tab) == before

  aim(tab, 45)
  linger(tab, 2s)
  wait(1s)
  tab.click(button)
  wait(8s)
  tab.click("Close")
  if button == "Workshop" {
    expect headline(tab) == "Garden Wall" and timer(tab) == "0.00 s" and listed(tab) == before
  } else {
    expect headline(tab) == "Together, after 2.00 s of tea"
    expect listed(tab) == before + ["No. 3: 6.53 s"]
  }
}

test "signing in another tab calls off a ride, and shows the link and the marks here" {
  set_time_limit(120s)
  rider = open_ridden()
  signer = open_game()
  aim(rider, 45)
  linger(rider, 2s)
  wait(1s)
  signer.click("Sign")
  wait(7s)
  expect listed(rider)[1..] == ["No. 1: 6.39 s ★", "No. 2: 6.72 s"] and timer(rider) == "0.00 s"
  expect rider.is_visible("Link") and marks(rider) == ["1.68 s", "2.05 s"]
  expect caption(rider) == "Its architect signed it with 2.10 s of tea."
}

test "a step that's taken before another tab's change or deletion is heard of can't be undone" {
  tab = open_ridden()
  tab.click("Build")
  var workshop = saved_workshop(tab)
  is_deleted = each(false, true)
  if is_deleted { workshop.remove(1) } else { workshop.redesign(1, garden_wall(height: 19)) }
  tab.store(:local, "workshop", json.encode(workshop), is_heard: false)
  tab.click("Add a gap")
  expect tab.is_disabled("Undo")
  if is_deleted {
    expect headline(tab) == "The Open Slope" and kept_models(tab) == []
  } else {
    tab.type("Part", "Gap 1")
    expect saved_design(tab).plan.gaps.size == 1 and caption(tab) == "Gap 1: 45 to 55 m across"
  }
}

test "damage to the shelf's save leaves the workshop's alone, and the other way round" {
  set_time_limit(120s)
  tab = open_ridden()
  if each(true, false) {
    tab.store(:local, "notebooks", `{"open-slope":{"draft":{"pins":[{"x":-5,"y":9000}]}}}`)
    tab.reload()
    expect headline(tab) == "Garden Wall" and best(tab) == "best 2.10 s"
    expect listed(tab)[1..] == ["No. 1: 6.39 s ★", "No. 2: 6.72 s"]
  } else {
    open_model(tab, 1)
    ride_at(tab, 80, 2s)
    tab.store(:local, "workshop", tab.stored(:local, "workshop")?.replace(":90", ":900"))
    tab.reload()
    expect kept_models(tab) == [] and headline(tab) == "The Open Slope"
    expect listed(tab)[1..] == ["No. 1: 5.92 s ★"] and best(tab) == "best 2.00 s"
  }
}
