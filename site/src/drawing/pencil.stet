// Pencil notes that appear while the strip is being bent. They show where a ride would leave the
// wood or come to grief, but never how long it takes, which has to be found out by riding.
import ../rules/model { Door, Model }
import ../rules/ramp { Ramp }
import ../rules/ride { Ride, rider_radius }
import ../rules/run { Run }
import ../rules/strip { bend }
import ../rules/vector { Vector }
import ./brush { Brush, rectangle }
import ./colors

pub fn draw_forecast(brush: Brush, model: Model, ride: Ride, run: Run) {
  for tick in 0..=run.ticks by 4 {
    pose = ride.poses[tick]
    if pose.is_airborne { brush.disc(pose.at, 1.7 * brush.pixel, colors.ink) }
  }

  for door in model.doors {
    tick = tick_at_door(door, ride, run) else continue
    leaf = door.leaf(run.release + tick)
    brush.dashes([door.hub - leaf, door.hub + leaf], colors.ink, 2.0 * brush.pixel)
  }

  if run.verdict is :stopped(_) { draw_cross(brush, ride.poses[run.ticks].center()) }
}

// The moment of the ride at which a door is drawn. There's none if the run ends well short of it.
fn tick_at_door(door: Door, ride: Ride, run: Run) -> Int? {
  require run.ticks < ride.poses.size

  // A door that catches the rider is drawn touching them, and one that they reach is drawn too.
  spec rider = ride.poses[run.ticks].center()
  claim if door.distance_to(rider, run.release + run.ticks) < 1.6 {
    result is some(tick) and door.distance_to(rider, run.release + tick) < 1.6
  }

  claim if door.hub.x - door.radius - 2.0 <= rider.x { result is not none }

  end = ride.poses[run.ticks].center()
  if door.distance_to(end, run.release + run.ticks) < rider_radius { return run.ticks }
  if end.x < door.hub.x - door.radius - 2.0 { return none }
  ride.poses[..run.ticks].find_where(pose => pose.center().x >= door.hub.x) else run.ticks
}

fn draw_cross(brush: Brush, center: Vector) {
  brush.disc(center, 10.0 * brush.pixel, colors.card)
  for arm in [Vector(4.0, 4.0), Vector(4.0, -4.0)] {
    reach = arm * brush.pixel
    brush.line([center - reach, center + reach], colors.player, 2.5 * brush.pixel)
  }
}

// The wood that was sawn out still shapes the strip, and can still be pinned.
pub fn draw_offcuts(brush: Brush, model: Model, ramp: Ramp) {
  for gap in model.gaps {
    points = bend(model.start(), ramp, model.finish()).map(plank => plank.to)
    offcut = points.filter(point => gap.left < point.x < gap.right)
    brush.dashes(offcut, colors.wood_edge, brush.pixel)
  }
}

// For someone who has yet to touch the strip.
pub fn draw_first_hints(brush: Brush, model: Model, knob: Vector) {
  on_strip = model.start() + (model.finish() - model.start()) * 0.55
  draw_tag(brush, "Swing the knob to aim", knob, knob + Vector(8.0, -13.0))
  draw_tag(brush, "Pull your strip down to pin it", on_strip, on_strip + Vector(-4.0, -11.0))
}

// A slip of paper on a string.
fn draw_tag(brush: Brush, text: Str, tied_to: Vector, center: Vector) {
  size = (2.0 / brush.pixel).clamp(12.0, 20.0)
  half = Vector(0.22 * F64(text.size) + 0.4, 0.85) * (size * brush.pixel)
  brush.line([tied_to, center], colors.ink, brush.pixel)
  brush.disc(tied_to, 2.5 * brush.pixel, colors.ink)
  brush.placed(center, 0.03, () => {
    slip = rectangle(-half.x, -half.y, half.x, half.y)
    brush.fill(slip.map(corner => corner + Vector(0.3, -0.3)), colors.shadow)
    brush.fill(slip, "#fff4cf")
    brush.write(text, Vector {}, colors.ink, size: size)
  })
}
