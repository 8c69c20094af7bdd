// The architect's own line, in blue pencil.
import ../rules/cycloid { Cycloid }
import ../rules/model { Model }
import ../rules/strip { bend, place_of }
import ../rules/vector { Vector }
import ./brush { Brush }
import ./colors

const blue = colors.architect

// The wheel rests at the finish for this many seconds before it rolls again.
const pause = 1.5

pub fn draw_answer(brush: Brush, model: Model, seconds: F64) {
  if model.is_answered_by_cycloid() {
    draw_cycloid(brush, Cycloid.between(model.start(), model.finish()), seconds)
    return
  }

  line = bend(model.start(), model.answer, model.finish()).map(plank => plank.to)
  brush.dashes(line, blue, 1.6 * brush.pixel)
  for pin in model.answer.pins {
    brush.ring(place_of(pin), 9.0 * brush.pixel, blue, 1.6 * brush.pixel)
  }

  if model.answer.aim is some(degrees) {
    brush.write("aim {degrees}°", model.start() + Vector(-6.5, 5.0), blue)
  }
}

// The wheel turns steadily, and so its pencil keeps exactly the pace of a sledge.
fn draw_cycloid(brush: Brush, curve: Cycloid, seconds: F64) {
  turn = curve.turn * min(seconds.floor_mod(curve.seconds() + pause) / curve.seconds(), 1.0)
  (hub, pencil) = (curve.hub(turn), curve.rim(turn))
  brush.faded(0.55, () => {
    brush.line(
      [curve.start, curve.start + Vector(curve.turn * curve.radius, 0.0)],
      blue,
      brush.pixel,
    )
    brush.ring(hub, curve.radius, blue, brush.pixel)
    brush.line([hub, pencil], blue, brush.pixel)
    brush.disc(hub, 2.5 * brush.pixel, blue)
  })

  brush.dashes(curve.points(120), blue, 1.6 * brush.pixel)
  brush.line(Cycloid { ..curve, turn }.points(120), blue, 2.2 * brush.pixel)
  brush.disc(pencil, 5.0 * brush.pixel, blue)
}
