// A peg doll on a sledge. The origin is under the middle of the runners, and x is forward.
import ../rules/vector { Vector }
import ./brush { Brush, outline }
import ./colors

const skin = "#f3d3ac"

// A sip of 0 has the cup in the lap, and 1 has it at the lips. With none, the cup is stowed.
pub data Figure { color: Str, speed: F64, sip: F64?, seconds: F64 }

pub fn draw_figure(brush: Brush, figure: Figure) {
  draw_sledge(brush)
  lean = min(figure.speed / 60.0, 0.4)
  brush.placed(Vector(-0.7, 0.9), lean, () => draw_rider(brush, figure))
  brush.line(outline([(-0.5, 1.05), (0.6, 1.35), (1.4, 1.0)]), colors.ink, 0.55)
}

fn draw_sledge(brush: Brush) {
  runner = outline([(-2.0, 0.1), (1.5, 0.1), (2.1, 0.3), (2.35, 0.75), (2.1, 1.15), (1.8, 1.05)])
  for x in [-1.3, 0.9] { brush.line(outline([(x, 0.1), (x, 0.6)]), "#5b3a1c", 0.18) }
  brush.line(runner, "#5b3a1c", 0.22)
  brush.line(outline([(-1.9, 0.65), (1.5, 0.65)]), "#b97d3c", 0.32)
}

// Here the origin is the rider's hip.
fn draw_rider(brush: Brush, figure: Figure) {
  draw_scarf(brush, figure)
  brush.line(outline([(0.0, 0.45), (0.05, 0.95)]), figure.color, 1.3)
  brush.disc(Vector(0.15, 2.1), 0.66, skin)
  hat = List.filled_by(8, i => Vector(0.15, 2.15) + Vector.at_angle(0.55 + 0.42 * F64(i)) * 0.73)
  brush.fill(hat, figure.color)
  brush.disc(Vector(-0.25, 2.9), 0.24, colors.card)
  brush.disc(Vector(0.5, 2.15), 0.08, colors.ink)
  brush.line(outline([(-0.4, 1.5), (0.55, 1.45)]), "#f2c14e", 0.36)

  sip = figure.sip else 0.0
  hand = Vector(1.35 - 0.35 * sip, 0.85 + 0.75 * sip)
  brush.line([Vector(0.15, 1.05), Vector(0.7, 0.7), hand], figure.color, 0.42)
  brush.disc(hand, 0.22, skin)
  if figure.sip is none { return }
  brush.placed(hand + Vector(0.45, -0.1), 0.6 * sip, () => draw_cup(brush))
  draw_steam(brush, hand + Vector(0.4, 0.9), figure.seconds)
}

// The scarf hangs at rest, and streams out behind at speed.
fn draw_scarf(brush: Brush, figure: Figure) {
  wind = min(figure.speed / 18.0, 1.0)
  step = Vector(-0.07 - 0.36 * wind, -0.17 * (1.0 - wind) + 0.14 * wind)
  tail = List.filled_by(7, i => {
    flutter = (F64(i) * 1.2 - figure.seconds * 22.0).sin() * 0.045 * F64(i) * wind
    Vector(-0.45, 1.5 + flutter) + step * F64(i)
  })

  brush.line(tail, "#f2c14e", 0.34)
}

pub fn draw_cup(brush: Brush) {
  bowl = outline([(-0.5, 0.7), (-0.42, 0.2), (-0.2, 0.0), (0.2, 0.0), (0.42, 0.2), (0.5, 0.7)])
  brush.ring(Vector(-0.52, 0.38), 0.2, colors.ink, 0.08)
  brush.fill(bowl, "#ffffff")
  brush.border(bowl, colors.ink, 0.08)
}

fn draw_steam(brush: Brush, from: Vector, seconds: F64) {
  wisp = List.filled_by(10, i => {
    from + Vector((F64(i) * 0.8 - seconds * 2.5).sin() * 0.045 * F64(i), 0.27 * F64(i))
  })

  for i in 1..wisp.size {
    brush.line(wisp[i - 1..i + 1], "rgb(255 255 255 / {0.8 - 0.075 * F64(i)})", 0.24)
  }
}
