// A ride is a sledge's way down through a model, tick by tick from the moment that it's let go. It
// leaves out the doors, which are all that depends on when that moment is.
import ./energy { are_legs_in_range, is_at_least, is_at_most, is_plank_in_range, stays_on_wood }
import ./gravity { Descent, Leg, descend }
import ./model { Model }
import ./ramp { Ramp }
import ./strip { Plank }
import ./ticks { Ticks, longest, seconds_in, ticks_in }
import ./vector { Vector }

part proofs/ride

// For bumping into things, the sledge and its rider are a ball that rests on the runners.
pub const rider_radius = 1.6

// A sledge that's in the air still finishes if it's no higher than this above the terrace.
const finish_headroom = 2.0

pub type Mishap = stalled | out_of_time | grounded | hit_wall | fell_short | overshot | hit_door

pub data Pose { at: Vector, heading: Vector, speed: F64 = 0.0, is_airborne: Bool = false }

pub fn Pose.center(self) -> Vector { @at + @heading.turned_left() * rider_radius }
spec fn Pose.energy(self) -> F64 { energy.energy_of(@speed, @at.y) }

// With no mishap, the last pose is at the finish.
pub type Ride { pub readonly poses: List<Pose>, pub readonly mishap: Mishap? }
  claim 1 <= @poses.size <= longest + 1

pub fn Ride.down(model: Model, ramp: Ramp) -> Ride uses nothing {
  // Every wall is solid, and so is the ground. No ride goes on, or finishes, after touching one.
  spec last = result.poses[result.ticks()]
  claim every tick in 0..result.ticks() { is_in_the_clear(model, result.poses[tick]) }
  claim if result.mishap is none { is_in_the_clear(model, last) }

  // Nor is anyone stopped by thin air.
  claim (result.mishap == :hit_wall) == touches_wall(model, last)
  claim if result.mishap == :grounded { not is_above_ground(last) }

  // A sledge finishes just when it gets to the end untouched, within 30 s, and no more than 2 m up.
  spec fall = descend(model.planks(ramp))
  spec is_untouched = is_in_the_clear(model, last)
  spec is_late = fall.seconds() > 30.0
  spec arrives = is_untouched and fall.ending == :reached_end and not is_late
  spec is_high = last.at.y > model.terrace + 2.0
  claim (result.mishap is none) == (arrives and not is_high)
  claim (result.mishap == :overshot) == (arrives and is_high)
  claim (result.mishap == :stalled) == (is_untouched and fall.ending == :stalled and not is_late)
  claim (result.mishap == :out_of_time) == (is_untouched and is_late)
  claim if result.mishap is none { result.ticks() == ticks_in(fall.seconds()) }

  // It's never faster than its drop from the roof allows. If it keeps to the wood, nor is it
  // slower.
  spec is_covered = is_in_range(model, ramp)
  claim if is_covered {
    every pose in result.poses { is_at_most(pose.energy(), model.roof) }
  }

  claim if is_covered and stays_on_wood(fall.legs) {
    every pose in result.poses { is_at_least(pose.energy(), model.roof) }
  }

  descent = descend(model.planks(ramp))
  poses = poses_along(descent)
  proof poses_are_honest(descent.legs, poses, model.roof)
  for tick, pose in poses {
    mishap = collision(model, pose.center()) else continue
    return Ride { poses: poses[..tick + 1], mishap }
  }

  Ride { poses, mishap: mishap_at_end(model, descent) }
}

// The claims write their limits out, so that a slip in one of the code's constants can't move them.
spec fn touches_wall(model: Model, pose: Pose) -> Bool {
  any block in model.blocks { block.distance_to(pose.center()) < 1.6 }
}

spec fn is_above_ground(pose: Pose) -> Bool { pose.center().y >= 1.6 }

spec fn is_in_the_clear(model: Model, pose: Pose) -> Bool {
  is_above_ground(pose) and not touches_wall(model, pose)
}

spec fn is_in_range(model: Model, ramp: Ramp) -> Bool {
  planks = model.planks(ramp)
  identical(planks[0].from.y, model.roof)
    and (every plank in planks { is_plank_in_range(plank) })
    and are_legs_in_range(descend(planks).legs)
}

// The friend has a lane of her own behind the buildings, and her ramp is never cut.
pub fn Ride.of_friend(model: Model) -> Ride {
  straight = Plank { from: model.start(), to: model.finish() }
  Ride { poses: poses_along(descend([straight])), mishap: none }
}

pub fn Ride.ticks(self) -> Ticks { @poses.size - 1 }
pub fn Ride.path(self) -> List<Vector> { @poses.map(pose => pose.at) }

fn poses_along(descent: Descent) -> List<Pose> {
  claim 1 <= result.size <= longest + 1
  claim result.size == ticks_in(descent.seconds()) + 1
  claim is_too_slow(descent) or identical(result[result.size - 1], last_pose(descent))
  spec is_covered = are_legs_in_range(descent.legs)
  claim if is_covered {
    every pose in result { lies_on(descent.legs, pose) }
  }

  var poses = List<Pose>(), index = 0, leg_start = 0.0
  for tick in 0..ticks_in(descent.seconds()) {
    invariant if is_covered {
      every pose in poses { lies_on(descent.legs, pose) }
    }

    invariant if is_covered { 0.0 <= leg_start <= seconds_in(tick) }

    while seconds_in(tick) > leg_start + descent.legs[index].seconds {
      invariant if is_covered { 0.0 <= leg_start <= seconds_in(tick) }

      leg_start += descent.legs[index].seconds
      index += 1
    }

    poses.push(pose_on(descent.legs[index], seconds_in(tick) - leg_start))
  }

  poses.push(if is_too_slow(descent) { poses[poses.size - 1] } else { last_pose(descent) })
  poses
}

fn pose_on(leg: Leg, seconds: F64) -> Pose {
  velocity = leg.velocity_after(seconds)
  Pose {
    at: leg.position_after(seconds),
    heading: leg.slope else velocity.unit(),
    speed: velocity.length(),
    is_airborne: leg.slope is none,
  }
}

fn last_pose(descent: Descent) -> Pose {
  leg = descent.legs[descent.legs.size - 1]
  pose_on(leg, leg.seconds)
}

fn is_too_slow(descent: Descent) -> Bool { descent.seconds() > seconds_in(longest) }

fn collision(model: Model, center: Vector) -> Mishap? {
  if model.blocks.any(block => block.distance_to(center) < rider_radius) { return :hit_wall }
  if center.y >= rider_radius { return none }
  if model.gaps.any(gap => gap.left < center.x < gap.right) { :fell_short } else { :grounded }
}

fn mishap_at_end(model: Model, descent: Descent) -> Mishap? {
  if is_too_slow(descent) { return :out_of_time }
  if descent.ending == :stalled { return :stalled }
  if descent.ending == :fell_short { return :fell_short }
  if last_pose(descent).at.y > model.terrace + finish_headroom { :overshot } else { none }
}
