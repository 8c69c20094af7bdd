// The two strips of wood, each in its own lane.
import ../rules/model { Model }
import ../rules/ride { Ride }
import ../rules/strip { Plank }
import ../rules/thread { beads_along }
import ../rules/vector { Vector }
import ./brush { Brush }
import ./camera { behind }
import ./colors
import ./threads { draw_bead }

// These are the depths of the lanes' front edges.
pub const player_lane = 0.0
pub const friend_lane = 6.5
pub const lane_width = 2.6

const thickness = 0.4
const stilt_spacing = 12.5

pub fn draw_friend_ramp(brush: Brush, model: Model) {
  straight = Plank { from: model.start(), to: model.finish() }
  brush.faded(0.5, () => {
    for x in [25.0, 50.0, 75.0] { draw_stilt(brush, straight.point_at(x), friend_lane) }
  })

  draw_wood(brush, [straight], friend_lane, "#e3ece6", colors.friend)
  for bead in beads_along(Ride.of_friend(model).path()) {
    draw_bead(brush, behind(bead, friend_lane), 0.38, colors.friend)
  }
}

// There are stilts at even steps, and a pier on each side of a gap.
pub fn draw_player_stilts(brush: Brush, planks: [Plank]) {
  for i in 1..planks.size {
    (plank, next) = (planks[i - 1], planks[i])
    x = (plank.to.x / stilt_spacing).floor() * stilt_spacing
    if plank.from.x < x { draw_stilt(brush, plank.point_at(x), player_lane) }
    if next.from == plank.to { continue }
    for lip in [plank.to, next.from] { draw_stilt(brush, lip, player_lane) }
  }
}

pub fn draw_player_ramp(brush: Brush, planks: [Plank]) {
  var first = 0
  for i, plank in planks {
    if planks.get(i + 1)?.from == plank.to { continue }
    draw_wood(brush, planks[first..i + 1], player_lane, colors.wood, colors.wood_edge)
    first = i + 1
  }
}

fn draw_stilt(brush: Brush, top: Vector, lane: F64) {
  depth = lane + lane_width / 2.0
  foot = behind(Vector(top.x, 0.0), depth)
  brush.line([foot, foot + Vector(2.2, -0.35)], "rgb(70 40 10 / 0.16)", 0.35)
  brush.line([foot, behind(top, depth)], "#b98f55", 0.2)
}

// Draws one unbroken piece: its running surface, and then the edge that faces us.
fn draw_wood(brush: Brush, planks: [Plank], lane: F64, face: Str, edge: Str) {
  var near = planks.map(plank => behind(plank.to, lane))
  near.insert(0, behind(planks[0].from, lane))
  far = near.map(point => behind(point, lane_width))

  // A real blur is too slow for every frame, so the shadow is a few faint strokes.
  shadow = near.map(point => point + Vector(0.4, -0.8))
  for width in [0.7, 1.2, 1.8] { brush.line(shadow, "rgb(48 40 28 / 0.04)", width) }
  brush.line(far, edge, thickness * 0.3)
  brush.fill(near + far.reversed(), face)
  brush.line(near, edge, thickness)
}
