// A run is a ride and a moment of release, and all that follows from them.
import ./model { Model }
import ./ride { Mishap, Pose, Ride, rider_radius }
import ./ticks { Ticks, longest }

// Two sledges are level if they finish within a fifth of a second, which is about a sledge's
// length.
pub const leeway = 20

pub type Verdict = together | early(by: Int) | late(by: Int) | stopped(Mishap)

// The release counts from the friend's push, and the ticks from the release to the end of the ride.
// In a meeting, the player may still be a few ticks behind her.
pub data Run { release: Ticks, ticks: Ticks, verdict: Verdict, behind: Ticks = 0 }

// Since this uses nothing, the compiler keeps it from reading a clock or a random number.
pub fn Run.of(model: Model, ride: Ride, release: Ticks) -> Run uses nothing {
  claim result.release == release and result.ticks <= ride.ticks()

  // A meeting is made just when the sledge finishes, misses every door, and is level with hers.
  spec lateness = release + ride.ticks() - Ride.of_friend(model).ticks()
  spec is_level = lateness.abs() <= 20
  spec is_clear = every tick, pose in ride.poses { not touches_door(model, pose, release + tick) }
  claim (result.verdict == :together) == (ride.mishap is none and is_clear and is_level)

  // No door passes through the rider: the first to touch them ends the run, there and then.
  claim every tick in 0..result.ticks { not touches_door(model, ride.poses[tick], release + tick) }
  claim if not is_clear {
    result.verdict == :stopped(:hit_door)
      and touches_door(model, ride.poses[result.ticks], release + result.ticks)
  }

  // Otherwise the ride plays out, and a miss says what went wrong.
  claim if is_clear { result.ticks == ride.ticks() }
  claim if is_clear and ride.mishap is some(mishap) { result.verdict == :stopped(mishap) }
  claim if result.verdict is :late(by) { by == lateness and by > 20 }
  claim if result.verdict is :early(by) { by == -lateness and by > 20 }
  claim if result.verdict is :stopped(_) { ride.mishap is not none or not is_clear }

  // A meeting's tea is the time lingered, less any time behind her, and never below zero.
  claim if result.verdict == :together {
    result.behind == max(lateness, 0) and result.tea() == max(release - max(lateness, 0), 0)
  }

  // No run earns more tea than was lingered, or than its ride saved on hers.
  spec saved = max(Ride.of_friend(model).ticks() - ride.ticks(), 0)
  claim if result.tea() is some(tea) { tea <= release and tea <= saved }

  for tick in 0..ride.poses.size {
    if hits_door(model, ride, release, tick) {
      return Run { release, ticks: tick, verdict: :stopped(:hit_door) }
    }
  }

  late_by = release + ride.ticks() - Ride.of_friend(model).ticks()
  verdict: Verdict = match ride.mishap {
    some(mishap) => :stopped(mishap)
    none => judge(late_by)
  }

  behind = if verdict == :together { max(late_by, 0) } else { 0 }
  Run { release, ticks: ride.ticks(), verdict, behind }
}

// The claims use this and not hits_door, so that a slip in one can't change both.
spec fn touches_door(model: Model, pose: Pose, clock: Size) -> Bool {
  any door in model.doors { door.distance_to(pose.center(), clock) < 1.6 }
}

fn hits_door(model: Model, ride: Ride, release: Ticks, tick: Ticks) -> Bool {
  require tick < ride.poses.size

  center = ride.poses[tick].center()
  model.doors.any(door => door.distance_to(center, release + tick) < rider_radius)
}

fn judge(lateness: Int) -> Verdict {
  if lateness > leeway { return :late(lateness) }
  if lateness < -leeway { :early(-lateness) } else { :together }
}

// The score, which only a meeting has. Lateness doesn't count toward it.
pub fn Run.tea(self) -> Ticks? {
  claim (result is none) == (@verdict != :together)

  if @verdict == :together { max(@release - @behind, 0) } else { none }
}

// The release that brings the sledges in exactly level. There's none for a ride that doesn't
// finish, or that's slower than hers.
pub fn level_release(model: Model, ride: Ride) -> Ticks? {
  spec hers = Ride.of_friend(model).ticks()
  claim (result is none) == (ride.mishap is not none or ride.ticks() > hers)
  claim if result is some(release) { release + ride.ticks() == hers }

  if ride.mishap is not none { return none }
  Ticks.of(Ride.of_friend(model).ticks() - ride.ticks())
}

pub data Releases { first: Ticks, last: Ticks }

// When to let go. If a door splits the meetings in two, these are the later, which earn the most.
pub fn meeting_releases(model: Model, ride: Ride) -> Releases? {
  // Every release that's offered makes the meeting.
  claim if result is some(found) {
    found.first <= found.last and every release: Ticks {
      if found.first <= release <= found.last { Run.of(model, ride, release).verdict == :together }
    }
  }

  // No later meeting is kept from the player, and nor is one just before the first.
  claim every release: Ticks {
    if Run.of(model, ride, release) returns Run { verdict: :together, .. } {
      result is some(found) and release <= found.last and release != found.first - 1
    }
  }

  level = Ride.of_friend(model).ticks() - ride.ticks()
  prove every release: Ticks {
    if Run.of(model, ride, release) returns Run { verdict: :together, .. } {
      (release - level).abs() <= leeway
    }
  }

  var latest: Releases? = none
  for release in reverse max(level - leeway, 0)..=min(level + leeway, longest) {
    invariant if latest is some(found) { found.first == release + 1 }
    invariant every later: Ticks {
      if later > release and Run.of(model, ride, later) returns Run { verdict: :together, .. } {
        latest is some(found) and later <= found.last
      }
    }

    if Run.of(model, ride, release).verdict == :together {
      latest = Releases { first: release, last: latest?.last else release }
    } else if latest is not none {
      break
    }
  }

  latest
}

// The mark to aim for: what the architect's ramp earns when it comes in exactly level.
pub fn architects_tea(model: Model) -> Ticks {
  level_release(model, Ride.down(model, model.answer)) else panic("the answer doesn't finish")
}
