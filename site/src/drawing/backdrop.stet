// All that stands still: the studio, the baseboard and the town. It has a canvas of its own, which
// is only painted when the model or the window changes.
import browser
import random

import ../rules/model { Block, Model, span }
import ../rules/vector { Vector }
import ./brush { Brush, outline, rectangle }
import ./buildings { draw_box, draw_gable, draw_tree, draw_windows }
import ./camera { behind }
import ./colors
import ./obstacles { draw_blocks, draw_drum, draw_support, draw_water }
import ./ramps { draw_friend_ramp }

const baseboard = Block { left: -14.0, right: 116.0, bottom: -4.5, top: 0.0, material: :cork }
const board_front = -5.0
const board_back = 20.0
const building_depth = 10.0
const far_away = 1000.0
const wall_foot = "#d5dacd"
const wall_top = "#aec0bd"

pub fn draw(brush: Brush, model: Model) {
  draw_studio(brush)
  draw_box(brush, baseboard, board_front, board_back)
  for gap in model.gaps { draw_water(brush, gap, board_front, board_back) }
  draw_label(brush, model)
  draw_town(brush, model)
  draw_haze(brush)
  draw_sunlight(brush)

  draw_building(brush, model.tower())
  draw_friend_ramp(brush, model)
  draw_obstacles(brush, model)
  draw_building(brush, model.tea_house())
  draw_finish(brush, model.finish())
  draw_tree(brush, behind(Vector(-10.5, 0.0), -2.5), 7.0)
  draw_tree(brush, behind(Vector(112.5, 0.0), -2.5), 6.0)
}

fn draw_obstacles(brush: Brush, model: Model) {
  for block in model.blocks {
    if block.bottom > 0.0 { draw_support(brush, block, model.doors) }
  }

  for door in model.doors { draw_drum(brush, door) }
  draw_blocks(brush, model.blocks)
}

fn draw_building(brush: Brush, block: Block) {
  draw_box(brush, block, 0.0, building_depth)
  draw_windows(brush, block, 0.0)
}

// A wall, and the table that the model stands on.
fn draw_studio(brush: Brush) {
  brush.fill(band(0.0, far_away), wall_top)
  brush.shade(band(0.0, 70.0), wall_foot, wall_top)
  brush.fill(band(-far_away, 3.0), "#f3eee3")
  brush.shade(band(-9.0, 3.0), "#f3eee3", "#ddd6c6")
}

// The haze keeps the street from being mistaken for something that's in the way.
fn draw_haze(brush: Brush) {
  brush.faded(0.5, () => {
    brush.shade(band(1.5, 6.0), "{wall_foot}00", wall_foot)
    brush.shade(band(6.0, 70.0), wall_foot, wall_top)
  })
}

fn draw_sunlight(brush: Brush) {
  (across, up) = (Vector(18.0, -3.0), Vector(-6.0, 16.0))
  pane = [Vector {}, across * 0.9, (across + up) * 0.9, up * 0.9]
  brush.faded(0.28, () => {
    brush.pen.filter = "blur({0.7 / brush.pixel}px)"
    for i in 0..6 {
      corner = Vector(50.0, 32.0) + across * F64(i / 2) + up * F64(i % 2)
      brush.fill(pane.map(point => corner + point), "#fff6dc")
    }
  })
}

fn band(bottom: F64, top: F64) -> List<Vector> { rectangle(-far_away, bottom, far_away, top) }

// A long title has a longer label.
fn draw_label(brush: Brush, model: Model) {
  (text, size) = ("{model.title}  ·  1 : 200", 1.6 / brush.pixel)
  half = max(12.0, brush.width_of(text, size) / 2.0 + 1.0)
  brush.placed(behind(Vector(half - 4.0, -2.25), board_front), 0.0, () => {
    brush.shadowed(0.2, () => brush.fill(rectangle(-half, -1.3, half, 1.3), colors.card))
    brush.write(text, Vector {}, colors.ink, size: size)
  })
}

// The street behind the lanes is only scenery. Each model gets its own.
fn draw_town(brush: Brush, model: Model) {
  var dice = random.new(model.id.bytes.sum(byte => Int(byte)))
  var left = 2.0
  while left < span - 12.0 {
    house = Block { left, right: left + 7.0 + 5.0 * dice.float(), top: 6.0 + 11.0 * dice.float() }
    if model.gaps.first_where(it => it.left < house.right and left < it.right) is some(gap) {
      left = gap.right + 1.0
    } else if dice.below(4) == 0 {
      draw_tree(brush, behind(Vector(left + 3.5, 0.0), 13.0), 6.0 + 3.0 * dice.float())
      left += 6.0
    } else {
      draw_house(brush, house, has_gable: dice.below(3) > 0)
      left = house.right + 0.5
    }
  }
}

fn draw_house(brush: Brush, house: Block, has_gable: Bool = false) {
  (near, far) = (14.0, 19.0)
  draw_box(brush, house, near, far)
  brush.faded(0.5, () => draw_windows(brush, house, near))
  if has_gable { draw_gable(brush, house, near, far) }
}

// A checkered line across the terrace, with bunting over it.
fn draw_finish(brush: Brush, finish: Vector) {
  for square in 0..10 {
    depth = F64(square)
    from = finish + Vector(F64(square % 2) * 0.8, 0.0)
    to = from + Vector(0.8, 0.0)
    tile = [
      behind(from, depth),
      behind(to, depth),
      behind(to, depth + 1.0),
      behind(from, depth + 1.0),
    ]
    brush.fill(tile, colors.ink)
  }

  brush.placed(behind(finish, building_depth - 0.3), 0.0, () => draw_bunting(brush))
}

fn draw_bunting(brush: Brush) {
  cord = List.filled_by(9, i => Vector(0.6 + 1.6 * F64(i), 5.8 + 0.075 * F64(i - 4).powi(2)))
  for top in [cord[0], cord[8]] {
    brush.line([Vector(top.x, 0.0), top], colors.wood_edge, 0.22)
  }

  brush.line(cord, colors.pencil, 0.08)
  for i in 0..8 {
    tip = (cord[i] + cord[i + 1]) / 2.0 - Vector(0.0, 1.4)
    brush.fill([cord[i], cord[i + 1], tip], [colors.player, colors.card, colors.friend][i % 3])
  }
}
