import ./samples { Bending, slope, swoop }

// The straight strip passes through (50, 31).
fn pulled_down() -> Bench {
  var bench = Bench(Ramp.straight())
  _ = bench.grab(slope, Vector(50.0, 31.0), 2.0)
  bench.drag_to(slope, Vector(45.0, 20.0))
  bench.drag_to(slope, Vector(40.0, 12.0))
  bench
}

test "pulling the strip pins it, and is one step to undo" {
  var bench = pulled_down()
  bench.drop()
  expect bench.ramp.pins.size == 1
    and bench.place(slope, :pin(0)).distance_to(Vector(40.0, 12.0)) < 0.2
  bench.apply(slope, :undo)
  expect bench.ramp == Ramp.straight() and not bench.can_undo()
  bench.apply(slope, :redo)
  expect bench.ramp == pulled_down().ramp
}

test "a drag that's canceled leaves no trace" {
  var bench = pulled_down()
  bench.cancel()
  bench.drag_to(slope, Vector(10.0, 10.0))
  expect bench.ramp == Ramp.straight() and not bench.can_undo()
}

test "a press in thin air, or on a pin without moving, changes nothing" {
  var bench = Bench(swoop)
  expect not bench.grab(slope, Vector(70.0, 45.0), 2.0)
  expect bench.grab(slope, Vector(61.0, 11.0), 2.0) and bench.chosen == :pin(1)
  bench.drag_to(slope, Vector(61.0, 11.0))
  bench.drop()
  expect bench.ramp == swoop and not bench.can_undo()
}

test "the knob aims the strip, no further than straight down, until it's unpinned" {
  var bench = Bench(Ramp.straight())
  expect bench.degrees(slope) == 19 and bench.grab(slope, bench.place(slope, :knob), 2.0)
  bench.drag_to(slope, Vector(10.0, 38.0))
  expect bench.ramp.aim == 45
  bench.drag_to(slope, Vector(-10.0, 38.0))
  expect bench.ramp.aim == 90
  bench.apply(slope, :unpin)
  expect bench.ramp == Ramp.straight()
}

test "a ramp can be made without a pointer" {
  var bench = Bench(Ramp.straight())
  for tool in [Tool.add_pin, :nudge(-10, -100), :choose_next, :nudge(0, -90)] {
    bench.apply(slope, tool)
  }

  expect bench.ramp == Ramp.through(90, [(490, 210)])
}

test "a press puts in a new pin just where one was offered" (bending: Bending) {
  bench = Bench(bending.ramp())
  planks = slope.planks(bench.ramp)
  for i in 0..planks.size by 23 {
    point = planks[i].to + Vector(0.3, 0.4)
    var pressed = copy bench
    _ = pressed.grab(slope, point, 2.0)
    added = pressed.ramp.pins.filter(pin => not bench.ramp.pins.has(pin)).map(place_of)
    expect added.first() == bench.new_pin_near(slope, point, 2.0)
  }
}

type Step = grab(u8, u8) | drag(u8, u8) | drop | cancel | straighten | tool(u8)

test "whatever interrupts what, the chosen grip is one that exists" (steps: List<Step>) {
  tools = [Tool.add_pin, :unpin, :choose_next, :nudge(50, -50), :undo, :redo]
  var bench = Bench(swoop)
  for step in steps {
    match step {
      :grab(x, y) => _ = bench.grab(slope, Vector(F64(x), F64(y)) / 2.5, 20.0)
      :drag(x, y) => bench.drag_to(slope, Vector(F64(x), F64(y)) / 2.0)
      :drop => bench.drop()
      :cancel => bench.cancel()
      :straighten => bench.apply(slope, :replace(Ramp.straight()))
      :tool(which) => bench.apply(slope, tools[Int(which) % tools.size])
    }

    if bench.chosen is some(grip) { expect bench.grips().has(grip) }
  }
}
