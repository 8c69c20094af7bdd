import test_tabs { role, wait }

import ./player { color_at, has_wood_at, headline, linger, open_game, open_model }

with test_tabs

test "opening another model calls off the round" {
  tab = open_game()
  linger(tab, 1s)
  open_model(tab, 2)
  expect headline(tab) == "The High Terrace" and tab.texts(role(:timer)) == ["0.00 s"]
  expect has_wood_at(tab, (50.0, 39.0))
}

// The straight strip leaves the near bank at 15.1 m/s across, and has dropped 8.6 m below its own
// line by the far one.
test "the strip is cut over the canal, and the cross marks where the sledge then falls short" {
  set_time_limit(120s)
  tab = open_game()
  open_model(tab, 5)
  expect has_wood_at(tab, (40.0, 37.6)) and color_at(tab, (58.0, 33.4)).a == 0
  expect color_at(tab, (69.2, 22.8)).a == 255
  linger(tab, 0s)
  wait(8s)
  expect headline(tab) == "Short of the bank"
}

test "the door stands shut, and turns 17 degrees a second once she's off" {
  tab = open_game()
  open_model(tab, 7)
  upright = (56.0, 22.0)
  turned = (48.6, 17.0)
  expect color_at(tab, upright).a == 255 and color_at(tab, turned).a == 0
  tab.click("Send her off")
  wait(4s)
  expect color_at(tab, upright).a == 0 and color_at(tab, turned).a == 255
}

test "the courtyard's cork wall is drawn as high as it really is" {
  tab = open_game()
  open_model(tab, 3)
  expect color_at(tab, (72.5, 16.5), canvas: "#backdrop").b < 140
  expect color_at(tab, (72.5, 18.0), canvas: "#backdrop").b > 160
}
