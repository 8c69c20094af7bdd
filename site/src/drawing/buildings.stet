// Boxes of white card and cork, and the trees between them.
import random

import ../rules/model { Block, Material }
import ../rules/vector { Vector }
import ./brush { Brush, rectangle }
import ./camera { behind }
import ./colors

const story_height = 4.5
const bay_width = 2.8

// This is enough for the baseboard. A wall that's larger has a sparser grain.
const most_specks = 5000

data Tones { top: Str, front: Str, front_foot: Str, side: Str, side_foot: Str }

fn tones_of(material: Material) -> Tones {
  match material {
    :card => Tones {
      top: "#ffffff",
      front: "#fdfbf5",
      front_foot: "#eee6d6",
      side: "#dcd9d0",
      side_foot: "#c2b8a6",
    }
    :cork => Tones {
      top: "#d9ac78",
      front: "#c08d58",
      front_foot: "#ad7a47",
      side: "#976638",
      side_foot: "#855830",
    }
  }
}

pub fn front_of(block: Block, depth: F64 = 0.0) -> List<Vector> {
  rectangle(block.left, block.bottom, block.right, block.top).map(corner => behind(corner, depth))
}

pub fn silhouette_of(block: Block, near: F64, far: F64) -> List<Vector> {
  (front, back) = (front_of(block, depth: near), front_of(block, depth: far))
  [front[0], front[1], back[1], back[2], back[3], front[3]]
}

// Draws a block that stands between two depths.
pub fn draw_box(brush: Brush, block: Block, near: F64, far: F64) {
  draw_sides(brush, block, near, far)
  draw_front(brush, block, near)
  draw_edge(brush, block, near, far)
}

pub fn draw_edge(brush: Brush, block: Block, near: F64, far: F64) {
  brush.border(silhouette_of(block, near, far), "rgb(90 75 55 / 0.18)", brush.pixel)
}

pub fn draw_sides(brush: Brush, block: Block, near: F64, far: F64) {
  (front, back) = (front_of(block, depth: near), front_of(block, depth: far))
  tones = tones_of(block.material)
  brush.shadowed(1.6, () => brush.fill(silhouette_of(block, near, far), tones.top))
  brush.shade([front[1], back[1], back[2], front[2]], tones.side_foot, tones.side)
  if block.material == :cork {
    speckle(brush, front[3], front[2] - front[3], back[3] - front[3])
  }
}

pub fn draw_front(brush: Brush, block: Block, depth: F64) {
  front = front_of(block, depth: depth)
  tones = tones_of(block.material)
  brush.shade(front, tones.front_foot, tones.front)
  if block.material == :cork {
    speckle(brush, front[0], front[1] - front[0], front[3] - front[0])
  }
}

// Scatters cork's grain over the parallelogram that has these two sides.
fn speckle(brush: Brush, corner: Vector, across: Vector, up: Vector) {
  if brush.is_hurried { return }
  var grain = random.new(7)
  for i in 0..(across.x * up.y * 5.0).to_int_clamped(0, most_specks) {
    color = if i % 3 == 0 { "rgb(255 230 190 / 0.35)" } else { "rgb(95 55 20 / 0.22)" }
    spot = corner + across * grain.float() + up * grain.float()
    brush.disc(spot, 0.05 + 0.13 * grain.float(), color)
  }
}

pub fn draw_windows(brush: Brush, block: Block, depth: F64) {
  bays = ((block.right - block.left - 1.0) / bay_width).to_int_clamped()
  stories = ((block.top - block.bottom - 1.5) / story_height).to_int_clamped()
  first_x = (block.left + block.right - F64(bays - 1) * bay_width) / 2.0
  for story in 1..=stories {
    for bay in 0..bays {
      sill = Vector(first_x + F64(bay) * bay_width, block.top - F64(story) * story_height)
      is_lit = (story * 5 + bay * 3 + stories) % 11 == 0
      brush.placed(behind(sill, depth), 0.0, () => draw_window(brush, is_lit))
    }
  }
}

// The darker edge is the shadow of the card's own thickness.
fn draw_window(brush: Brush, is_lit: Bool) {
  brush.fill(rectangle(-0.65, 0.0, 0.65, 2.4), "#a59d8e")
  brush.fill(rectangle(-0.4, 0.0, 0.65, 2.15), if is_lit { "#f7d58c" } else { "#d3cec2" })
}

pub fn draw_gable(brush: Brush, block: Block, near: F64, far: F64) {
  ridge = Vector((block.left + block.right) / 2.0, block.top + (block.right - block.left) * 0.45)
  (left, right) = (Vector(block.left, block.top - 0.1), Vector(block.right, block.top - 0.1))
  slope = [behind(ridge, near), behind(ridge, far), behind(right, far), behind(right, near)]
  brush.fill(slope, "#e6e3db")
  brush.fill([left, ridge, right].map(corner => behind(corner, near)), tones_of(:card).front)
}

// A model maker's tree: tufts of foam on a twist of wire.
pub fn draw_tree(brush: Brush, foot: Vector, height: F64) {
  crown = foot + Vector(0.0, height * 0.7)
  brush.shadowed(0.8, () => brush.line([foot, crown], colors.wood_edge, 0.25))
  var tufts = random.new((foot.x * 10.0).abs().to_int_clamped(0, 9999))
  for layer, color in ["#7f8f66", "#9aa97c", "#b9c399"] {
    light = Vector(-0.05, 0.06) * (height * F64(layer))
    for _ in 0..16 {
      reach = height * (0.3 - 0.06 * F64(layer)) * tufts.float().sqrt()
      spot = crown + light + Vector.at_angle(tufts.float() * 6.3) * reach
      brush.disc(spot, height * (0.06 + 0.06 * tufts.float()), color)
    }
  }
}
