// What's drawn over a model while it's being built, in the architect's blue pencil.
import ../rules/grips { Grip, frame_of, grips_on }
import ../rules/model { Model }
import ../rules/plan { Part, left_edge, meters_in, right_edge, top_edge }
import ../rules/vector { Vector }
import ./brush { Brush, outline, rectangle }
import ./colors

pub fn draw_blueprint(brush: Brush, model: Model, chosen: Part) {
  (left, right, top) = (meters_in(left_edge), meters_in(right_edge), meters_in(top_edge))
  limits = outline([(left, 0.0), (left, top), (right, top), (right, 0.0)])
  brush.faded(0.5, () => brush.dashes(limits, colors.architect, brush.pixel))

  (frame, width) = (frame_of(model, chosen), 2.0 * brush.pixel)
  match chosen {
    :door(i) => brush.ring(model.doors[i].hub, model.doors[i].radius, colors.architect, width)
    // The strip is sawn through above each bank.
    :gap(_) => for x in [frame.left, frame.right] {
      brush.dashes([Vector(x, 0.0), Vector(x, top)], colors.architect, width)
    }
    else => brush.border(
      rectangle(frame.left, frame.bottom, frame.right, frame.top),
      colors.architect,
      width,
    )
  }

  for part in [Part.roof, Part.terrace].filter(it => it != chosen) + [chosen] {
    for grip in grips_on(model, part, brush.pixel) { draw_grip(brush, grip) }
  }
}

fn draw_grip(brush: Brush, grip: Grip) {
  (rim, face) = if grip.side == :whole {
    (colors.card, colors.architect)
  } else {
    (colors.architect, colors.card)
  }

  brush.disc(grip.at, 6.5 * brush.pixel, rim)
  brush.disc(grip.at, 5.0 * brush.pixel, face)
}
