import test_tabs

import ./testing/saving { open_game }

test "the sound stays off after a reload" with test_tabs {
  tab = open_game()
  expect tab.attribute("Sound", "aria-pressed") == "true"
  tab.click("Sound")
  tab.reload()
  expect tab.attribute("Sound", "aria-pressed") == "false"
}
