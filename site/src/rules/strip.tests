import ./referee { farthest_from_curve }
import ./samples { Bending, slope }

const roof = Vector(0.0, 48.0)
const terrace = Vector(100.0, 14.0)

test "a strip with no pins and no aim is straight" {
  for plank in bend(roof, Ramp.straight(), terrace) {
    expect plank.to.distance_to_segment(roof, terrace) < 1e-9
  }
}

test "the strip leaves the roof where it's aimed" {
  degrees: Aim = each(5, 45, 90)
  first = bend(roof, Ramp.through(degrees, [(500, 100)]), terrace)[0]
  expect first.direction().angle().to_degrees().is_near(-F64(degrees), 0.5)
}

test "the strip has no corner at a pin" {
  planks = bend(roof, Ramp.through(80, [(200, 200), (450, 100), (700, 160)]), terrace)
  for i in 1..planks.size {
    expect planks[i - 1].direction().dot(planks[i].direction()) > 0.999
  }
}

test "any strip runs unbroken through its pins, and never doubles back" (bending: Bending) {
  planks = bend(roof, bending.ramp(), terrace)
  expect planks[0].from == roof and planks[planks.size - 1].to == terrace
  expect planks.all(plank => plank.from.x < plank.to.x)
  for i in 1..planks.size { expect planks[i - 1].to == planks[i].from }
  for pin in bending.ramp().pins { expect planks.any(plank => plank.to == place_of(pin)) }
}

test "any strip's joints lie on the referee's spline" (bending: Bending) {
  joints = bend(roof, bending.ramp(), terrace).map(plank => plank.to)
  expect farthest_from_curve(slope, bending.ramp(), joints) < 1e-4
}
