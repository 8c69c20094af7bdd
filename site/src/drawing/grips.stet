// What the player takes hold of: the pins, and the knob on its protractor.
import ../rules/bench { Bench, Grip, protractor_radius }
import ../rules/model { Model }
import ../rules/strip { place_of }
import ../rules/vector { Vector }
import ./brush { Brush }
import ./colors

pub fn draw_grips(brush: Brush, model: Model, bench: Bench) {
  start = model.start()
  draw_protractor(brush, start)
  knob = bench.place(model, :knob)
  if bench.ramp.aim is none {
    brush.dashes([start, knob], colors.ink, brush.pixel)
  } else {
    brush.line([start, knob], colors.brass, 2.0 * brush.pixel)
  }

  brush.write("{bench.degrees(model)}°", knob + Vector(-2.0, -22.0) * brush.pixel, colors.ink)
  for grip in bench.grips() {
    place = bench.place(model, grip)
    draw_head(brush, place, 7.0, if grip == :knob { colors.brass } else { colors.player })
    if bench.chosen == grip {
      brush.ring(place, 12.0 * brush.pixel, colors.ink, brush.pixel)
    }
  }
}

// While the sledges run, the pins are pressed in, out of the way.
pub fn draw_pressed_pins(brush: Brush, bench: Bench) {
  for pin in bench.ramp.pins { draw_head(brush, place_of(pin), 3.5, colors.player) }
}

// Shows where a press would put a new pin.
pub fn draw_ghost_pin(brush: Brush, place: Vector) {
  brush.faded(0.55, () => draw_head(brush, place, 7.0, colors.player))
}

fn draw_head(brush: Brush, place: Vector, pixels: F64, color: Str) {
  radius = pixels * brush.pixel
  brush.disc(place + Vector(0.35, -0.35) * radius, radius, colors.shadow)
  brush.disc(place, radius, color)
  brush.disc(place + Vector(-0.3, 0.35) * radius, radius * 0.3, "rgb(255 255 255 / 0.7)")
}

fn draw_protractor(brush: Brush, center: Vector) {
  var rim = List.filled_by(19, i => Vector.at_angle(-F64(i * 5).to_radians()) * protractor_radius)
  brush.placed(center, 0.0, () => {
    brush.fill(rim + [Vector {}], "rgb(255 255 255 / 0.22)")
    brush.line(rim, colors.pencil, 0.7 * brush.pixel)
    for i, mark in rim {
      inner = mark * (if i % 3 == 0 { 0.9 } else { 0.95 })
      brush.line([inner, mark], colors.pencil, 0.7 * brush.pixel)
    }
  })
}
