import test_tabs { BrowserTab, css, wait }

import ./rules/kept { Work }
import ./rules/models
import ./rules/samples { garden_wall, signed_garden_wall, tampered }
import ./testing/player { open_model, ride_at }
import ./testing/reading { best, headline, kept_models, listed, marks, strip_label }
import ./testing/saving { open_game, open_with_answer, open_with_kept, saved_design }

with test_tabs

fn all_saved(tab: BrowserTab) -> List<(Text, Text?)> {
  tab.stored_keys(:local).sorted().map(key => (key, tab.stored(:local, key)))
}

test "a link gives a friend the model, and opening it again finds their threads" {
  set_time_limit(180s)
  sender = open_with_kept([:signed(signed_garden_wall())])
  sender.click("Copy link")
  wait(200ms)
  expect sender.copied() == sender.value("Link") and sender.value("Link").starts_with("http")
  fragment = sender.value("Link").cut_text("/#").1 else panic("it has no fragment")
  sender.close()

  friend = open_game(address: "/#{fragment}", browser: "friend")
  expect headline(friend) == "Garden Wall" and saved_design(friend) == garden_wall()
  expect strip_label(friend).ends_with("17° down, with 0 pins") and listed(friend).size == 1
  expect kept_models(friend) == ["Garden Wall: 0 cups"] and friend.is_disabled("Architect's line")
  ride_at(friend, 50, 2040ms)
  expect kept_models(friend) == ["Garden Wall: 2 cups"] and friend.is_enabled("Architect's line")
  ride_at(friend, 55, 2300ms)
  for is_reload in [true, false] {
    if is_reload {
      friend.reload()
    } else {
      open_model(friend, 2)
      friend.visit("/#{fragment}")
    }

    wait(200ms)
    expect kept_models(friend) == ["Garden Wall: 3 cups"] and best(friend) == "best 2.30 s"
    expect listed(friend) == ["Her ride 8.61 s", "No. 1: 6.39 s", "No. 2: 6.27 s ★"]
    expect marks(friend) == ["1.68 s", "2.05 s"]
  }
}

test "after a link, a reload returns to the model on show, and brings back none that's deleted" {
  set_time_limit(120s)
  tab = open_game(address: "/#{tampered([])}")
  for target in ["Workshop", "Delete Garden Wall", "Delete", "Close"] { tab.click(target) }
  open_model(tab, 3)
  tab.reload()
  expect headline(tab) == "The Courtyard" and kept_models(tab) == []
}

test "a bad link is refused in a sentence, and changes nothing that's saved" {
  set_time_limit(180s)
  is_fresh = each(true, false)
  tab = if is_fresh { open_game() } else { open_with_answer(models.all[2]) }
  (saved, title) = (all_saved(tab), headline(tab))
  unearned = "That link's signing run doesn't earn 0.50 s of tea on its model."
  unreadable = "That link can't be read, and may have been cut short."
  for (fragment, why) in [
    (tampered([])[..140], unreadable),
    ("model=%E0%A4%A", unreadable),
    (tampered([(":32", ":44")]), unearned),
    (tampered([(":210", ":200")]), unearned),
    (tampered([(":50", ":21"), (":210", ":49")]), unearned),
    (tampered([(":90", ":120")]), "That link's model breaks the workshop's limits."),
  ] {
    opened = open_game(address: "/#{fragment}")
    expect opened.is_visible(why) and headline(opened) == title and all_saved(opened) == saved
    opened.close()
  }
}

test "with twelve other models kept, a good link opens only once one has been deleted" {
  set_time_limit(120s)
  tab = open_with_kept(List.filled(12, Work.unsigned(garden_wall(height: 22))))
  saved = all_saved(tab)
  tab.visit("/#{tampered([])}")
  wait(15s)
  full = "The workshop holds twelve models, so delete one to make room."
  expect tab.is_visible(full)
  expect all_saved(tab) == saved and not tab.is_visible("Link")
  for target in [
    "Workshop",
    css(".workshop li:first-child button", text: "Delete"),
    "Delete",
    "Close",
  ] {
    tab.click(target)
  }

  tab.visit("/#{tampered([])}")
  wait(200ms)
  expect tab.is_visible("Link") and kept_models(tab).last() == "Garden Wall: 0 cups"
  expect not tab.is_visible(full)
}
