// Old attempts, as threads with beads on them.
import ../rules/palette { Color }
import ../rules/thread { Thread, beads_along }
import ../rules/vector { Vector }
import ./brush { Brush }
import ./colors

const ahead = "#1d8a3e"
const trailing = "#d1302a"

// These keep clear of each other, the wood and the friend's teal. The trim edges a thread and
// numbers its beads, so it's dark for a light thread.
pub table Yarn | color: Literal | trim: Literal {
  black        | "#17171c"      | "#fffdf8"
  magenta      | "#e0119d"      | "#fffdf8"
  blue         | "#1a3fe0"      | "#fffdf8"
  yellow       | "#fff200"      | "#33302b"
  green        | "#00a32e"      | "#fffdf8"
  sky          | "#2ccbff"      | "#33302b"
}

pub fn yarn_of(color: Color) -> Yarn { Yarn.all[color] }

claim every one: Color {
  every other: Color { one == other or yarn_of(one).color != yarn_of(other).color }
}

// A thread often lies right on the strip's edge, and its trim sets it off from that.
pub fn draw_thread(brush: Brush, thread: Thread) {
  yarn = yarn_of(thread.color)
  brush.line(thread.path, yarn.trim, 3.0 * brush.pixel)
  brush.line(thread.path, yarn.color, 1.8 * brush.pixel)
  for bead in beads_along(thread.path) { draw_yarn_bead(brush, bead, 0.38, yarn) }
}

// The thread that's being studied has the whole seconds written on its beads.
pub fn draw_numbered_thread(brush: Brush, thread: Thread) {
  draw_thread(brush, thread)
  yarn = yarn_of(thread.color)
  radius = max(0.85, 5.0 * brush.pixel)
  for i, bead in beads_along(thread.path) {
    if i % 2 == 0 { continue }
    draw_yarn_bead(brush, bead, radius, yarn)
    brush.write("{(i + 1) / 2}", bead, yarn.trim, size: 1.6 * radius / brush.pixel)
  }
}

// Ties each bead to the rival's bead for the same moment: green if it's further on, or else red.
pub fn draw_ties(brush: Brush, path: [Vector], rival: [Vector], offset: Vector) {
  others = beads_along(rival)
  for i, bead in beads_along(path) {
    other = others.get(i) else return
    color = if bead.x >= other.x { ahead } else { trailing }
    brush.line([bead, other + offset], color, 1.3 * brush.pixel)
  }
}

// During a ride, each old attempt sets off again beside the player.
pub fn draw_ghost(brush: Brush, thread: Thread, tick: Int) {
  if thread.path.get(tick) is some(place) {
    draw_yarn_bead(brush, place, 0.8, yarn_of(thread.color))
  }
}

fn draw_yarn_bead(brush: Brush, place: Vector, radius: F64, yarn: Yarn) {
  draw_bead(brush, place, radius, yarn.color, trim: yarn.trim)
}

pub fn draw_bead(brush: Brush, place: Vector, radius: F64, color: Str, trim: Str = colors.card) {
  brush.disc(place, radius + brush.pixel, trim)
  brush.disc(place, radius, color)
}
