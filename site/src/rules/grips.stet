// Where a pointer can take hold of a model's parts. Places are in meters, and `pixel` is how many
// of those a pixel is.
import ./model { Block, Model, span }
import ./plan { Part, Plan, Side }
import ./vector { Vector }

// On a small piece, the grips for its sides stand this many pixels from its middle, so that a
// finger can tell them apart.
const least_spread = 22.0

pub data Grip { part: Part, side: Side, at: Vector }

pub fn frame_of(model: Model, part: Part) -> Block {
  match part {
    :roof => model.tower()
    :terrace => model.tea_house()
    :wall(i) => model.blocks[i]
    :gap(i) => Block {
      left: model.gaps[i].left,
      right: model.gaps[i].right,
      bottom: -2.0,
      top: 2.0,
    }
    :door(i) => {
      (hub, radius) = (model.doors[i].hub, model.doors[i].radius)
      Block {
        left: hub.x - radius,
        right: hub.x + radius,
        bottom: hub.y - radius,
        top: hub.y + radius,
      }
    }
  }
}

// The first one moves the part, and any others resize it.
pub fn grips_on(model: Model, part: Part, pixel: F64) -> List<Grip> {
  if part == :roof {
    return [Grip { part, side: :whole, at: Vector(-4.5, model.roof) }]
  }

  if part == :terrace {
    return [Grip { part, side: :whole, at: Vector(span + 7.0, model.terrace) }]
  }

  frame = frame_of(model, part)
  middle = Vector(frame.left + frame.right, frame.bottom + frame.top) / 2.0
  across = Vector(max(frame.right - middle.x, least_spread * pixel), 0.0)
  up = Vector(0.0, max(frame.top - middle.y, least_spread * pixel))
  var places: List<(Side, Vector)> = [
    (:whole, middle),
    (:left, middle - across),
    (:right, middle + across),
  ]
  if part is not :gap(_) {
    places += [(Side.bottom, middle - up), (Side.top, middle + up)]
  }

  places.map(((side, at)) => Grip { part, side, at })
}

// The chosen part's own grips come first. After that it's the nearest part, and where several
// overlap, the smallest.
pub fn grip_near(plan: Plan, chosen: Part, point: Vector, reach: F64, pixel: F64) -> Grip? {
  model = plan.model()
  nearest = try plan.parts().min_by(
    part => (distance_to(model, part, point), area_of(frame_of(model, part)), part != chosen)
  )

  distance = distance_to(model, nearest, point)
  own = try grips_on(model, chosen, pixel).min_by(grip => grip.at.distance_to(point))

  // A press that's right on another part takes more aim to miss it.
  own_reach = if nearest != chosen and distance == 0.0 { reach / 2.0 } else { reach }
  if own.at.distance_to(point) <= own_reach { return own }
  if distance <= reach { grips_on(model, nearest, pixel)[0] } else { none }
}

fn distance_to(model: Model, part: Part, point: Vector) -> F64 {
  :door(i) = part else return frame_of(model, part).distance_to(point)
  max(model.doors[i].hub.distance_to(point) - model.doors[i].radius, 0.0)
}

fn area_of(frame: Block) -> F64 { (frame.right - frame.left) * (frame.top - frame.bottom) }
