import test_tabs { css, open_tab, wait }

import ./drawing/camera { Camera }
import ./rules/vector { Vector }

test "the tower is white card up to the height of the roof" with test_tabs {
  tab = open_tab("/")
  wait(100ms)
  box = tab.bounding_box(css("#backdrop"))
  view = Camera { width: box.width, height: box.height }
  (below, above) = (view.to_pixels(Vector(-10.5, 47.5)), view.to_pixels(Vector(-10.5, 49.5)))
  expect tab.color_at(css("#backdrop"), below.x, below.y).r > 245
  expect tab.color_at(css("#backdrop"), above.x, above.y).r < 220
}
