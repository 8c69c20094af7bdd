// Puts the figures where the rules say they are. Tipping over the edge of the roof and braking past
// the finish are only for show, and aren't timed.
import ../rules/gravity { g }
import ../rules/model { Model }
import ../rules/ride { Pose, Ride }
import ../rules/round { Round }
import ../rules/ticks { seconds_in }
import ../rules/vector { Vector }
import ./brush { Brush, rectangle }
import ./camera { behind }
import ./colors
import ./figures { Figure, draw_cup, draw_figure }
import ./ramps { friend_lane, lane_width, player_lane }

const level = Vector(1.0, 0.0)
const tipping_seconds = 0.4
const braking_distance = 8.5

pub fn draw_friend(brush: Brush, model: Model, ride: Ride, round: Round, seconds: F64) {
  pose = pose_at(model, ride, round.clock())
  sip: F64? = if round.has_met() and pose.speed < 3.0 { sip_at(seconds) } else { none }
  draw_on_lane(brush, pose, friend_lane, Figure {
    color: colors.friend,
    speed: pose.speed,
    sip,
    seconds,
  })
}

pub fn draw_player(brush: Brush, model: Model, ride: Ride, round: Round, seconds: F64) {
  figure = Figure { color: colors.player, speed: 0.0, sip: none, seconds }
  run = round.run() else {
    sipping = Figure { ..figure, sip: sip_at(seconds_in(round.clock())) }
    draw_on_lane(brush, pose_at(model, ride, 0), player_lane, sipping)
    return
  }

  tick = round.clock() - run.release
  since_end = seconds_in(tick - run.ticks)
  if run.verdict is :stopped(_) and since_end >= 0.0 {
    pose = pose_at(model, ride, run.ticks)
    draw_on_lane(brush, pose, player_lane, figure)
    draw_spill(brush, pose.center(), since_end)
    return
  }

  pose = pose_at(model, ride, tick)
  sip: F64? = if round.has_met() and pose.speed < 3.0 { sip_at(seconds) } else { none }
  draw_on_lane(brush, pose, player_lane, Figure { ..figure, speed: pose.speed, sip })
  if round.has_met() { draw_confetti(brush, behind(model.finish(), 5.0), since_end) }
}

fn draw_on_lane(brush: Brush, pose: Pose, lane: F64, figure: Figure) {
  place = behind(pose.at, lane + lane_width / 2.0)
  brush.placed(place, pose.heading.angle(), () => draw_figure(brush, figure))
}

fn sip_at(seconds: F64) -> F64 { (0.5 - 0.8 * (seconds * 4.0).cos()).clamp(0.0, 1.0) }

fn pose_at(model: Model, ride: Ride, tick: Int) -> Pose {
  if tick > ride.ticks() {
    return braking(ride.poses[ride.ticks()], model.terrace, seconds_in(tick - ride.ticks()))
  }

  pose = ride.poses[tick]
  tipped = min(seconds_in(tick) / tipping_seconds, 1.0)
  Pose { ..pose, heading: level + (pose.heading - level) * tipped }
}

fn braking(arrival: Pose, floor: F64, seconds: F64) -> Pose {
  remaining = (-arrival.speed * seconds / braking_distance).exp()
  unsettled = remaining.powi(8)
  x = arrival.at.x + braking_distance * (1.0 - remaining)
  Pose {
    at: Vector(x, floor + (arrival.at.y - floor) * unsettled),
    heading: level + (arrival.heading - level) * unsettled,
    speed: arrival.speed * remaining,
  }
}

fn tossed(from: Vector, velocity: Vector, seconds: F64) -> Vector {
  from + velocity * seconds - Vector(0.0, g * seconds * seconds / 2.0)
}

fn draw_spill(brush: Brush, from: Vector, seconds: F64) {
  brush.faded(4.0 - 2.0 * seconds, () => {
    for drop in 0..9 {
      velocity = Vector.at_angle(1.2 + 0.13 * F64(drop)) * F64(6 + drop * 5 % 4)
      brush.disc(tossed(from, velocity, seconds), 0.22, "#9a5a22")
    }

    brush.placed(tossed(from, Vector(-2.0, 10.0), seconds), seconds * 8.0, () => draw_cup(brush))
  })
}

fn draw_confetti(brush: Brush, from: Vector, seconds: F64) {
  tints = [colors.player, colors.friend, colors.brass, colors.card]
  brush.faded(2.6 - seconds, () => {
    for scrap in 0..48 {
      velocity = Vector.at_angle(0.8 + 0.03 * F64(scrap)) * F64(7 + scrap * 7 % 11)
      brush.placed(tossed(from, velocity, seconds), seconds * F64(scrap % 9 - 4), () => {
        brush.fill(rectangle(-0.35, -0.2, 0.35, 0.2), tints[scrap % 4])
      })
    }
  })
}
