// What's in the player's way. Its front faces are outlined in ink, as a section's are, and those
// outlines are just what the sledge can hit.
import ../rules/model { Block, Door, Gap }
import ../rules/vector { Vector }
import ./brush { Brush, outline, rectangle }
import ./buildings { draw_edge, draw_front, draw_sides, draw_windows, front_of, silhouette_of }
import ./camera { behind }
import ./colors

const wall_depth = 4.0
const slim_pier = 1.2
const wide_pier = 2.0

// Blocks may overlap, and no side may hide a front, nor any front an outline.
pub fn draw_blocks(brush: Brush, blocks: [Block]) {
  for block in blocks {
    draw_sides(brush, block, 0.0, wall_depth)
    draw_edge(brush, block, 0.0, wall_depth)
  }

  for block in blocks {
    draw_front(brush, block, 0.0)
    if block.material == :card { draw_windows(brush, block, 0.0) }
  }

  for block in blocks { brush.border(front_of(block), colors.ink, 1.2 * brush.pixel) }
}

// A block in the air stands on an arch behind the lane. Over a door, that spans the whole drum, so
// that no pier seems to stand in the doorway.
pub fn draw_support(brush: Brush, block: Block, doors: [Door]) {
  if doors.first_where(it => is_over(block, it)) is some(door) {
    // Its depth carries the arch to the right, so this starts as far to the left.
    middle = behind(door.hub, -wall_depth).x
    reach = door.radius + wide_pier
    draw_arch_under(
      brush,
      Block { ..block, left: middle - reach, right: middle + reach },
      wide_pier,
    )
  } else {
    draw_arch_under(brush, block, slim_pier)
  }
}

// A block that's wider than the drum needs no wider arch than its own.
fn is_over(block: Block, door: Door) -> Bool {
  door.hub.x - door.radius <= block.left < door.hub.x < block.right <= door.hub.x + door.radius
    and door.hub.y < block.bottom
}

// The arch is round if there's room, and flatter under a block that's low and wide.
fn draw_arch_under(brush: Brush, block: Block, pier_width: F64) {
  width = block.right - block.left
  radius = width / 2.0 - min(pier_width, width / 4.0)
  crown = block.bottom - min(1.8, block.bottom / 2.0)
  rise = min(radius, 0.75 * crown)
  center = Vector((block.left + block.right) / 2.0, crown - rise)
  curve = List.filled_by(19, i => {
    way = Vector.at_angle(F64(i * 10).to_radians())
    center + Vector(way.x * radius, way.y * rise)
  })

  piers = outline([
    (center.x - radius, 0.0),
    (block.left, 0.0),
    (block.left, block.bottom),
    (block.right, block.bottom),
    (block.right, 0.0),
    (center.x + radius, 0.0),
  ])

  arch = (curve + piers).map(point => behind(point, wall_depth))
  brush.shadowed(0.9, () => brush.shade(arch, "#dfd9cb", "#f5f0e4"))
}

// Water is let into the baseboard, between its front and back edges.
pub fn draw_water(brush: Brush, gap: Gap, near: F64, far: F64) {
  (left, right) = (Vector(gap.left, 0.0), Vector(gap.right, 0.0))
  surface = [behind(left, near), behind(right, near), behind(right, far), behind(left, far)]
  brush.shade(surface, "#7fb8c4", "#b5d6d6")
  cut = rectangle(gap.left, -3.0, gap.right, 0.0).map(point => behind(point, near))
  brush.shade(cut, "#3f7f92", "#5fa0b0")
  for i in 1..12 {
    across = (F64(i) * 0.618).floor_mod(1.0) * (gap.right - gap.left - 4.0) + 0.8
    ripple = behind(left + Vector(across, 0.0), near + (far - near) * F64(i) / 12.0)
    brush.line([ripple, ripple + Vector(2.4, 0.0)], "rgb(255 255 255 / 0.55)", 0.13)
  }

  if gap.right - gap.left < 7.0 { return }
  brush.placed(behind((left + right) / 2.0, 9.0), 0.0, () => draw_paper_boat(brush))
}

fn draw_paper_boat(brush: Brush) {
  brush.fill(outline([(-1.1, 0.6), (0.0, 2.6), (1.1, 0.6)]), "#e9e4d8")
  brush.fill(outline([(-2.6, 1.4), (-1.5, 0.0), (1.5, 0.0), (2.6, 1.4), (0.0, 0.8)]), colors.card)
}

// The glass drum that a door turns in, with arrows to show which way.
pub fn draw_drum(brush: Brush, door: Door) {
  brush.disc(door.hub, door.radius, "rgb(228 241 241 / 0.85)")
  brush.ring(door.hub, door.radius, "#ffffff", 0.2)
  for i in 0..12 {
    angle = F64(i * 30 + 15).to_radians()
    tip = 0.5 * door.degrees_a_second.sign()
    brush.placed(door.hub + Vector.at_angle(angle) * (door.radius - 0.6), angle, () => {
      brush.line(outline([(-0.4, 0.0), (0.0, tip), (0.4, 0.0)]), colors.wood_edge, 0.13)
    })
  }
}

pub fn draw_door(brush: Brush, door: Door, clock: Int) {
  for side in [-1.0, 1.0] {
    tip = door.hub + door.leaf(clock) * side
    pane = [door.hub, tip, behind(tip, wall_depth), behind(door.hub, wall_depth)]
    brush.fill(pane, "rgb(170 215 225 / 0.6)")
    brush.border(pane, colors.brass, 0.2)
    brush.line([door.hub, tip], colors.ink, 0.55)
    brush.line([door.hub, tip], colors.brass, 0.3)
  }

  brush.disc(door.hub, 0.8, colors.ink)
  brush.disc(door.hub, 0.45, colors.card)
}

// Blocks are on the backdrop, so rubbing out their shape puts them in front of what's been drawn.
pub fn uncover_block(brush: Brush, block: Block) {
  brush.erase(silhouette_of(block, 0.0, wall_depth))
}
