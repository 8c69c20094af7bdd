// A slow second opinion on a ride. The game slides from plank to plank by conserving energy, and
// looks around once a tick. The referee steps Newton's laws along the smooth curve, and looks at
// every step. It uses none of the game's physics, geometry or constants, and mustn't be made to.
import ./model { Model }
import ./ramp { Ramp }
import ./vector { Vector }

pub const steps_per_tick = 20

const step = 0.01 / F64(steps_per_tick)
const gravity = Vector(0.0, -9.81)

// One cubic of the spline, where s runs from 0 to the length of its chord.
data Cubic { a: Vector, b: Vector, c: Vector, d: Vector, chord: F64 }

// A place on the curve, and the first two derivatives there.
data Spot { at: Vector, first: Vector, second: Vector }

fn spline(model: Model, ramp: Ramp) -> List<Cubic> {
  var knots: List<Vector> = [Vector(0.0, model.roof)]
  for pin in ramp.pins { knots.push(Vector(F64(pin.x), F64(pin.y)) * 0.1) }
  knots.push(Vector(100.0, model.terrace))
  chords = List.filled_by(knots.size - 1, i => knots[i + 1] - knots[i])
  tangents = solve_tangents(chords, ramp)
  List.filled_by(chords.size, i => {
    (chord, way) = (chords[i].length(), chords[i].unit())
    c = (way * 3.0 - tangents[i] * 2.0 - tangents[i + 1]) / chord
    d = (tangents[i] + tangents[i + 1] - way * 2.0) / (chord * chord)
    Cubic { a: knots[i], b: tangents[i], c, d, chord }
  })
}

// The weights of the tangents before, at and after a knot, and what they add up to.
data Equation { before: F64, here: F64, after: F64, sum: Vector }

// The textbook's tridiagonal system, solved by elimination.
fn solve_tangents(chords: [Vector], ramp: Ramp) -> List<Vector> {
  blank = Equation { before: 0.0, here: 0.0, after: 0.0, sum: Vector {} }
  var rows = List.filled(chords.size + 1, blank)
  for i, chord in chords {
    weight = 1.0 / chord.length()
    rows[i].after = weight
    rows[i + 1].before = weight
    for knot in i..=i + 1 {
      rows[knot].here += 2.0 * weight
      rows[knot].sum += chord.unit() * (3.0 * weight)
    }
  }

  if ramp.aim is some(degrees) {
    rows[0] = Equation { ..blank, here: 1.0, sum: Vector.at_angle(F64(-degrees).to_radians()) }
  }

  for i in 1..rows.size {
    above = copy rows[i - 1]
    share = rows[i].before / above.here
    rows[i].here -= above.after * share
    rows[i].sum -= above.sum * share
  }

  var tangents = List.filled(rows.size + 1, Vector {})
  for i, row in reverse rows {
    tangents[i] = (row.sum - tangents[i + 1] * row.after) / row.here
  }

  // The strip may not overhang itself.
  for i, chord in chords {
    for knot in i..=i + 1 {
      tangents[knot].x = tangents[knot].x.clamp(0.0, 2.5 * chord.unit().x)
    }
  }

  tangents
}

fn spot_at(curve: [Cubic], along: F64) -> Spot {
  var index = 0, s = along
  while index + 1 < curve.size and s > curve[index].chord {
    s -= curve[index].chord
    index += 1
  }

  Cubic { a, b, c, d, .. } = curve[index]
  Spot {
    at: a + (b + (c + d * s) * s) * s,
    first: b + (c * 2.0 + d * (3.0 * s)) * s,
    second: c * 2.0 + d * (6.0 * s),
  }
}

// How far the farthest of these points is from the place on the curve that's as far across.
pub fn farthest_from_curve(model: Model, ramp: Ramp, points: [Vector]) -> F64 {
  curve = spline(model, ramp)
  var farthest = 0.0
  for point in points {
    var low = 0.0, high = curve.sum(cubic => cubic.chord)
    for _ in 0..30 {
      middle = (low + high) / 2.0
      if spot_at(curve, middle).at.x < point.x { low = middle } else { high = middle }
    }

    farthest = max(farthest, spot_at(curve, low).at.distance_to(point))
  }

  farthest
}

// In the air, along follows the place on the curve that's under the sledge.
data Sledge { along: F64 = 0.0, at: Vector, velocity: Vector = Vector {}, is_flying: Bool = false }

fn Sledge.slide(edit self, curve: [Cubic]) {
  start = spot_at(curve, @along).first
  speed = @velocity.dot(start.unit())
  middle = spot_at(curve, @along + speed * step / 2.0 / start.length()).first
  gain = gravity.dot(middle.unit()) * step
  @along += (speed + gain / 2.0) * step / middle.length()
  end = spot_at(curve, @along)
  @at = end.at
  @velocity = end.first.unit() * (speed + gain)

  // The wood can push, but it can't pull.
  up = end.first.unit().turned_left()
  curvature = end.second.dot(up) / end.first.dot(end.first)
  @is_flying = @velocity.dot(@velocity) * curvature < gravity.dot(up)
}

fn Sledge.fly(edit self, curve: [Cubic]) {
  @at += @velocity * step + gravity * (step * step / 2.0)
  @velocity += gravity * step
  for stride in [1e-2, 1e-3, 1e-4] {
    while spot_at(curve, @along + stride).at.x < @at.x { @along += stride }
  }
}

// The referee rides on through walls and banks, and notes the least room that there was, in meters.
// That's negative for a ride that should have been stopped.
pub data Trial {
  path: List<Vector> = [],
  centers: List<Vector> = [],
  gets_across: Bool = false,
  wall_room: F64 = 99.0,
  jump_room: F64 = 99.0,
}

pub fn Trial.of(model: Model, ramp: Ramp) -> Trial {
  curve = spline(model, ramp)
  var trial = Trial {}, sledge = Sledge { at: curve[0].a }
  while sledge.at.x < 100.0 {
    heading = if sledge.is_flying { sledge.velocity } else { spot_at(curve, sledge.along).first }
    trial.look_around(model, sledge.at, heading.unit())
    if sledge.velocity.x < 0.0 or trial.seconds() > 30.0 { return trial }

    was_over_gap = is_over_gap(model, sledge.at)
    if sledge.is_flying { sledge.fly(curve) } else { sledge.slide(curve) }
    wood = spot_at(curve, sledge.along)
    if is_over_gap(model, sledge.at) {
      sledge.is_flying = true
      continue
    }

    if was_over_gap {
      trial.jump_room = min(trial.jump_room, sledge.at.y - wood.at.y)
    }

    if (sledge.at - wood.at).dot(wood.first.turned_left()) < 0.0 { sledge.is_flying = false }
  }

  trial.jump_room = min(trial.jump_room, model.terrace + 2.0 - sledge.at.y)
  Trial { ..trial, gets_across: true }
}

fn is_over_gap(model: Model, at: Vector) -> Bool {
  model.gaps.any(gap => gap.left < at.x < gap.right)
}

// The ground counts as a wall.
fn Trial.look_around(edit self, model: Model, at: Vector, heading: Vector) {
  center = Vector(at.x - 1.6 * heading.y, at.y + 1.6 * heading.x)
  @path.push(at)
  @centers.push(center)
  @wall_room = min(@wall_room, center.y - 1.6)
  for block in model.blocks {
    across = max(max(block.left - center.x, center.x - block.right), 0.0)
    up = max(max(block.bottom - center.y, center.y - block.top), 0.0)
    @wall_room = min(@wall_room, Vector(across, up).length() - 1.6)
  }
}

pub fn Trial.seconds(self) -> F64 { F64(@path.size) * step }

// The least room that any door leaves the rider, if they let go this many ticks after her.
pub fn Trial.door_room(self, model: Model, release: Int) -> F64 {
  var room = 99.0
  for door in model.doors {
    for i, center in @centers {
      offset = center - door.hub
      if offset.x.abs() > door.radius + 3.0 { continue }
      turn = (door.degrees_a_second * (F64(release) * 0.01 + F64(i) * step)).to_radians()
      face = Vector.at_angle(turn)
      past_tip = max(offset.dot(face.turned_left()).abs() - door.radius, 0.0)
      room = min(room, Vector(offset.dot(face), past_tip).length() - 1.6)
    }
  }

  room
}

test "the referee agrees with Galileo about a straight ramp" {
  model = Model { id: "", title: "", brief: "", roof: 48.0, terrace: 14.0 }
  trial = Trial.of(model, Ramp.straight())
  expect trial.gets_across and trial.seconds().is_near(8.179, 0.001)
}
