import json

test "pins are kept from left to right, in whatever order they're added" {
  var ramp = Ramp.straight()
  expect ramp.add_pin(Pin { x: 600, y: 100 }) == 0
  expect ramp.add_pin(Pin { x: 200, y: 150 }) == 0
  expect ramp.add_pin(Pin { x: 400, y: 90 }) == 1
  expect ramp.pins.map(pin => pin.x) == [200, 400, 600]
}

test "a pin is refused beside another, and when all six are in" {
  var ramp = Ramp.through(none, [(100, 50), (200, 50), (300, 50), (400, 50), (500, 50)])
  expect ramp.add_pin(Pin { x: 519, y: 300 }) is none
  expect ramp.add_pin(Pin { x: 520, y: 300 }) == 5
  expect ramp.add_pin(Pin { x: 800, y: 300 }) is none
}

test "a pin that's moved stops short of its neighbors and of the board's edge" {
  var ramp = Ramp.through(none, [(200, 50), (400, 50), (600, 50)])
  ramp.move_pin(1, Pin.nearest(450, 70))
  expect ramp.pins[1] == Pin { x: 450, y: 70 }
  ramp.move_pin(1, Pin.nearest(5000, 5000))
  expect ramp.pins[1] == Pin { x: 580, y: 540 }
  ramp.move_pin(1, Pin.nearest(-5000, -5000))
  expect ramp.pins[1] == Pin { x: 220, y: 10 }
}

test "a saved ramp reads back the same, unless its pins are out of order" {
  ramp = Ramp.through(80, [(200, 50), (400, 70)])
  expect json.try_decode<Ramp>(json.encode(ramp)) == ramp
  expect json.try_decode<Ramp>(`{"pins":[{"x":400,"y":50},{"x":200,"y":50}]}`) is none
}
