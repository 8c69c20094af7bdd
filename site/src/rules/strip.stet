// Bends the strip through its pins. A thin strip of wood takes the shape of a cubic spline, which
// is where splines got their name.
import ./ramp { Aim, Pin, Ramp }
import ./vector { Vector }

// Planks this short time a ride to well within the hundredth of a second that the game counts in.
const plank_length = 0.25

// Each pass at least halves the error in the tangents.
const relaxing_passes = 30

// A cubic can't double back if its tangents are less than three times its chord.
const tangent_limit = 2.5

// A short, straight piece of the strip, which runs from left to right.
pub data Plank { from: Vector, to: Vector }

pub fn Plank.length(self) -> F64 { @from.distance_to(@to) }
pub fn Plank.direction(self) -> Vector { (@to - @from).unit() }

pub fn Plank.point_at(self, x: F64) -> Vector {
  Vector(x, @from.y + (@to.y - @from.y) * (x - @from.x) / (@to.x - @from.x))
}

pub fn place_of(pin: Pin) -> Vector { Vector(F64(pin.x), F64(pin.y)) / 10.0 }

pub fn pin_near(place: Vector) -> Pin {
  Pin.nearest((place.x * 10.0).round().to_int_clamped(), (place.y * 10.0).round().to_int_clamped())
}

pub fn bend(start: Vector, ramp: Ramp, finish: Vector) -> List<Plank> {
  var knots = ramp.pins.map(place_of)
  knots.insert(0, start)
  knots.push(finish)
  chords = join_up(knots)
  tangents = tangents_for(chords, ramp.aim)

  var points = List<Vector>()
  for i, chord in chords {
    count = (chord.length() / plank_length).ceil().to_int_clamped()
    for step in 0..count {
      points.push(point_on_cubic(chord, tangents[i], tangents[i + 1], F64(step) / F64(count)))
    }
  }

  points.push(finish)
  join_up(points)
}

pub fn join_up(points: [Vector]) -> List<Plank> {
  List.filled_by(points.size - 1, i => Plank { from: points[i], to: points[i + 1] })
}

// Lets the strip spring into its smoothest shape, and then keeps it from overhanging itself.
fn tangents_for(chords: [Plank], aim: Aim?) -> List<Vector> {
  var tangents = List.filled(chords.size + 1, chords[0].direction())
  for _ in 0..relaxing_passes {
    tangents[0] = match aim {
      some(degrees) => Vector.at_angle(-F64(degrees).to_radians())
      none => free_end_tangent(chords[0], tangents[1])
    }

    for i in 1..chords.size {
      tangents[i] = pin_tangent(chords[i - 1], chords[i], tangents[i - 1], tangents[i + 1])
    }

    tangents[chords.size] = free_end_tangent(chords[chords.size - 1], tangents[chords.size - 1])
  }

  for i, chord in chords {
    limit = tangent_limit * chord.direction().x
    tangents[i].x = tangents[i].x.clamp(0.0, limit)
    tangents[i + 1].x = tangents[i + 1].x.clamp(0.0, limit)
  }

  tangents
}

// An end that's free to swing isn't bent.
fn free_end_tangent(chord: Plank, neighbor: Vector) -> Vector {
  (chord.direction() * 3.0 - neighbor) / 2.0
}

// The strip is bent equally on both sides of a pin.
fn pin_tangent(left: Plank, right: Plank, previous: Vector, next: Vector) -> Vector {
  from_left = (left.direction() * 3.0 - previous) * right.length()
  from_right = (right.direction() * 3.0 - next) * left.length()
  (from_left + from_right) / (2.0 * (left.length() + right.length()))
}

// This is Hermite's cubic, where t runs from 0 to 1.
fn point_on_cubic(chord: Plank, leaving: Vector, arriving: Vector, t: F64) -> Vector {
  bow = (leaving * (1.0 - t) - arriving * t) * (t * (1.0 - t) * chord.length())
  chord.from + (chord.to - chord.from) * (t * t * (3.0 - 2.0 * t)) + bow
}
