// The fastest way down: the curve that's traced by a point on the rim of a wheel, as it rolls along
// the underside of a level line through the start.
import math { tau }

import ./gravity { g }
import ./vector { Vector }

// The turn is how far the wheel has rolled at the finish, in radians.
pub data Cycloid { start: Vector, radius: F64, turn: F64 }

pub fn Cycloid.between(start: Vector, finish: Vector) -> Cycloid {
  wanted = finish - start

  // The further the wheel turns, the shallower the line from the start to the point on its rim.
  var too_steep = 0.0, too_shallow = tau
  for _ in 0..60 {
    turn = (too_steep + too_shallow) / 2.0
    if unit_rim(turn).angle() < wanted.angle() { too_steep = turn } else { too_shallow = turn }
  }

  Cycloid { start, radius: wanted.x / unit_rim(too_steep).x, turn: too_steep }
}

pub fn Cycloid.rim(self, turn: F64) -> Vector { @start + unit_rim(turn) * @radius }
pub fn Cycloid.hub(self, turn: F64) -> Vector { @start + Vector(turn, -1.0) * @radius }
pub fn Cycloid.seconds(self) -> F64 { @turn * (@radius / g).sqrt() }

pub fn Cycloid.points(self, steps: Size) -> List<Vector> {
  List.filled_by(steps + 1, i => @rim(@turn * F64(i) / F64(steps)))
}

fn unit_rim(turn: F64) -> Vector { Vector(turn - turn.sin(), turn.cos() - 1.0) }
