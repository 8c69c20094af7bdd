import test_tabs { BrowserTab, wait }

import ./rules/design { Design }
import ./rules/model { Block, Model }
import ./rules/models
import ./testing/player { linger, open_model }
import ./testing/reading { color_at, has_wood_at, headline, timer }
import ./testing/saving { open_game, open_with_kept }

with test_tabs

test "opening another model calls off the round" {
  tab = open_game()
  linger(tab, 1s)
  open_model(tab, 2)
  expect headline(tab) == "The High Terrace" and timer(tab) == "0.00 s"
  expect has_wood_at(tab, (50.0, 39.0))
}

// The straight strip leaves the near bank at 15.1 m/s across, and has dropped 8.6 m below its own
// line by the far one.
test "the strip is cut over the canal, and the cross marks where the sledge then falls short" {
  set_time_limit(120s)
  tab = open_game()
  open_model(tab, 5)
  expect has_wood_at(tab, (40.0, 37.6)) and color_at(tab, (58.0, 33.4)).a == 0
  expect color_at(tab, (69.2, 22.8)).a == 255
  linger(tab, 0s)
  wait(8s)
  expect headline(tab) == "Short of the bank"
}

test "the door stands shut, and turns 17 degrees a second once she's off" {
  tab = open_game()
  open_model(tab, 7)
  upright = (56.0, 22.0)
  turned = (48.6, 17.0)
  expect color_at(tab, upright).a == 255 and color_at(tab, turned).a == 0
  tab.click("Send her off")
  wait(4s)
  expect color_at(tab, upright).a == 0 and color_at(tab, turned).a == 255
}

test "the courtyard's cork wall is drawn as high as it really is" {
  tab = open_game()
  open_model(tab, 3)
  expect color_at(tab, (72.5, 16.5), canvas: "#backdrop").b < 140
  expect color_at(tab, (72.5, 18.0), canvas: "#backdrop").b > 160
}

// An outline is about a pixel wide, so this looks a pixel to each side too.
fn has_ink_at(tab: BrowserTab, x: F64, y: F64) -> Bool {
  [-0.1, 0.0, 0.1].any(off => {
    color = color_at(tab, (x + off, y + off), canvas: "#backdrop")
    color.r < 150 and color.g < 150 and color.r >= color.b
  })
}

test "every wall, door and gap is drawn where the rules have it" {
  set_time_limit(120s)
  tab = open_game()
  for index, model in models.all {
    open_model(tab, index + 1)
    for block in model.blocks {
      edge = if block.bottom > 0.0 { block.bottom } else { block.top }
      expect has_ink_at(tab, block.left + 1.0, edge)
      for x in [block.left, block.right] { expect has_ink_at(tab, x, block.bottom + 1.0) }
      expect not has_ink_at(tab, block.left - 0.5, block.top + 0.5)
    }

    for door in model.doors {
      for way in [-0.9, 0.9] {
        expect color_at(tab, (door.hub.x, door.hub.y + way * door.radius)).a == 255
      }
    }

    for gap in model.gaps {
      for (x, is_wood) in [
        (gap.left - 1.0, true),
        (gap.left + 2.0, false),
        (gap.right - 1.0, false),
        (gap.right + 2.0, true),
      ] {
        surface = model.roof + (model.terrace - model.roof) * x / 100.0 + 0.5
        expect (color_at(tab, (x, surface)).a == 255) == is_wood
      }
    }
  }
}

// A pier is pale, warm card, from just above the baseboard to just below its block.
fn has_pier_each_side(tab: BrowserTab, block: Block) -> Bool {
  [-1.0, 1.0].all(side => {
    columns = List.filled_by(14, i => (block.left + block.right) / 2.0 + side * F64(i))
    columns.any(x => [2.0, block.bottom / 2.0, block.bottom - 3.0].all(y => {
      color = color_at(tab, (x, y), canvas: "#backdrop")
      color.r > color.g + 2 and color.b > 180
    }))
  })
}

test "something holds up the building over The Revolving Door" {
  tab = open_game()
  open_model(tab, 7)
  expect has_pier_each_side(tab, models.all[6].blocks[1])
}

test "every block that's off the ground stands on two piers" {
  set_time_limit(120s)
  tab = open_game()
  for index, model in models.all {
    open_model(tab, index + 1)
    hanging = model.blocks.filter(it => it.bottom > 0.0 and not has_pier_each_side(tab, it))
    expect hanging == []
  }
}

fn open_with_blocks(blocks: List<Block>) -> BrowserTab {
  open_with_kept([:unsigned(Design.of(Model { ..models.all[0], blocks }))])
}

test "the arch under a low, wide wall stays above the baseboard" {
  tab = open_with_blocks([Block { left: 40.0, right: 90.0, bottom: 3.0, top: 8.0 }])
  expect color_at(tab, (42.2, 2.0), canvas: "#backdrop").b > 180
  for x in [42.2, 43.0, 90.0, 91.0] {
    for y in [0.0, -3.0] { expect color_at(tab, (x, y), canvas: "#backdrop").b < 160 }
  }
}

test "a wall that's built over another doesn't hide its outline" {
  small = Block { left: 50.0, right: 56.0, top: 10.0 }
  tab = open_with_blocks([small, Block { left: 40.0, right: 70.0, top: 20.0 }])
  expect has_ink_at(tab, 50.0, 1.0)
    and has_ink_at(tab, 56.0, 1.0)
    and not has_ink_at(tab, 53.0, 1.0)
}
