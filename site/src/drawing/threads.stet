// Old attempts, as threads with beads on them.
import ../rules/palette { Color }
import ../rules/thread { Thread, beads_along }
import ../rules/vector { Vector }
import ./brush { Brush }
import ./colors

const ahead = "#1d8a3e"
const trailing = "#d1302a"

// These keep clear of the wood, the brass and the friend's teal.
const hues = [0, 277, 212, 328, 110, 243]

pub fn hue_of(color: Color) -> Int { hues[color] }

claim every one: Color {
  every other: Color { one == other or hue_of(one) != hue_of(other) }
}

fn color_of(thread: Thread) -> Text { "hsl({hue_of(thread.color)} 60% 36%)" }

pub fn draw_thread(brush: Brush, thread: Thread) {
  color = color_of(thread)
  brush.line(thread.path, color, brush.pixel)
  for bead in beads_along(thread.path) { draw_bead(brush, bead, 0.38, color) }
}

// The thread that's being studied has the whole seconds written on its beads.
pub fn draw_numbered_thread(brush: Brush, thread: Thread) {
  draw_thread(brush, thread)
  radius = max(0.85, 5.0 * brush.pixel)
  for i, bead in beads_along(thread.path) {
    if i % 2 == 0 { continue }
    draw_bead(brush, bead, radius, color_of(thread))
    brush.write("{(i + 1) / 2}", bead, "#ffffff", size: 1.6 * radius / brush.pixel)
  }
}

// Ties each bead to the rival's bead for the same moment: green if it's further on, or else red.
pub fn draw_ties(brush: Brush, path: [Vector], rival: [Vector], offset: Vector) {
  others = beads_along(rival)
  for i, bead in beads_along(path) {
    other = others.get(i) else return
    color = if bead.x >= other.x { ahead } else { trailing }
    brush.line([bead, other + offset], color, 1.3 * brush.pixel)
  }
}

// During a ride, each old attempt sets off again beside the player.
pub fn draw_ghost(brush: Brush, thread: Thread, tick: Int) {
  if thread.path.get(tick) is some(place) { draw_bead(brush, place, 0.8, color_of(thread)) }
}

pub fn draw_bead(brush: Brush, place: Vector, radius: F64, color: Str) {
  brush.disc(place, radius + brush.pixel, colors.card)
  brush.disc(place, radius, color)
}
