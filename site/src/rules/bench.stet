// The workbench: a ramp, the grip that's being worked on, and what can be undone. It keeps no
// model of its own, since that can change under the strip.
import extra/undo

import ./model { Model }
import ./ramp { Pin, Ramp }
import ./strip { bend, pin_near, place_of }
import ./vector { Vector }

// The aiming knob runs round a protractor, this many meters from the edge of the roof.
pub const protractor_radius = 13.0

// What can be taken hold of on the strip. The grips on a model's parts are in grips.stet.
pub type Grip = knob | pin(Int)

// The offset is from the pointer to the grip, so that a grip doesn't jump when it's grabbed.
data Drag { before: Ramp, offset: Vector }

pub type Bench {
  pub readonly ramp: Ramp,
  pub readonly chosen: Grip? = none,
  drag: Drag? = none,
  history: undo.History<Ramp> = undo.History<Ramp>.new(),
}

pub fn Bench.new(ramp: Ramp) -> Bench { Bench { ramp } }

pub fn Bench.is_dragging(self) -> Bool { @drag is not none }
pub fn Bench.can_undo(self) -> Bool { @history.can_undo() }

pub fn Bench.grips(self) -> List<Grip> {
  List.filled_by(@ramp.pins.size + 1, i => if i == 0 { Grip.knob } else { Grip.pin(i - 1) })
}

// How far below level the strip leaves the roof, whether it's aimed or swinging freely.
pub fn Bench.degrees(self, model: Model) -> Int {
  @ramp.aim else degrees_below_level(model.planks(@ramp)[0].direction())
}

fn degrees_below_level(direction: Vector) -> Int {
  (-direction.angle().to_degrees()).round().to_int_clamped(-180, 180)
}

pub fn Bench.place(self, model: Model, grip: Grip) -> Vector {
  if grip is :pin(index) { return place_of(@ramp.pins[index]) }
  angle = -F64(max(@degrees(model), 0)).to_radians()
  model.start() + Vector.at_angle(angle) * protractor_radius
}

pub fn Bench.grip_near(self, model: Model, point: Vector, reach: F64) -> Grip? {
  var nearest: Grip? = none, distance = reach
  for grip in @grips() {
    if @place(model, grip).distance_to(point) > distance { continue }
    nearest = grip
    distance = @place(model, grip).distance_to(point)
  }

  nearest
}

// The part of the strip that's sawn out over a gap can be pinned too, since it shapes the rest.
fn Bench.strip_near(self, model: Model, point: Vector, reach: F64) -> Vector? {
  var nearest: Vector? = none, distance = reach
  for plank in bend(model.start(), @ramp, model.finish()) {
    if plank.to.distance_to(point) > distance { continue }
    nearest = plank.to
    distance = plank.to.distance_to(point)
  }

  nearest
}

// Where a press at this point would put a new pin.
pub fn Bench.new_pin_near(self, model: Model, point: Vector, reach: F64) -> Vector? {
  if @grip_near(model, point, reach) is not none { return none }
  pin = pin_near(try @strip_near(model, point, reach))
  var trial = copy @ramp
  if trial.add_pin(pin) is none { none } else { place_of(pin) }
}

// Takes hold of a grip, or of the bare strip with a new pin. Returns false if it got nothing.
pub fn Bench.grab(edit self, model: Model, point: Vector, reach: F64) -> Bool {
  @drop()
  before = copy @ramp
  @chosen = @grip_near(model, point, reach)
  if @chosen is none and @strip_near(model, point, reach) is some(spot) { @pin_at(spot) }
  grip = @chosen else return false
  @drag = Drag { before, offset: @place(model, grip) - point }
  true
}

fn Bench.pin_at(edit self, spot: Vector) {
  if @ramp.add_pin(pin_near(spot)) is some(index) { @chosen = :pin(index) }
}

pub fn Bench.drag_to(edit self, model: Model, point: Vector) {
  drag = @drag else return
  target = point + drag.offset
  match @chosen {
    some(:pin(index)) => @ramp.move_pin(index, pin_near(target))
    some(:knob) => @aim_at(degrees_below_level(target - model.start()))
    none => {}
  }
}

fn Bench.aim_at(edit self, degrees: Int) { @ramp.set_aim(degrees.clamp(5, 90)) }

// Ends a drag, which makes one step to undo.
pub fn Bench.drop(edit self) {
  if @drag.take() is some(drag) { @remember(drag.before) }
}

// Ends a drag as if it had never begun.
pub fn Bench.cancel(edit self) {
  if @drag.take() is some(drag) { @ramp = drag.before }
  @chosen = none
}

fn Bench.remember(edit self, before: Ramp) {
  if before != @ramp { @history.record(before) }
}

// What the buttons and the keys can do. A nudge is in decimeters for a pin, or degrees for the
// knob.
pub type Tool =
  | add_pin
  | unpin
  | choose_next
  | nudge(across: i8, up: i8)
  | replace(Ramp)
  | undo
  | redo

pub fn Bench.apply(edit self, model: Model, tool: Tool) {
  @drop()
  before = copy @ramp
  match tool {
    :add_pin => @pin_longest_stretch(model)
    :unpin => @unpin()
    :choose_next => @choose_next()
    :nudge(across, up) => @nudge(model, across, up)
    :replace(other) => @ramp = other
    :undo => @history.undo(edit @ramp)
    :redo => @history.redo(edit @ramp)
  }

  if tool is :unpin | :replace(_) | :undo | :redo { @chosen = none }
  if tool is not (:undo | :redo) { @remember(before) }
}

fn Bench.pin_longest_stretch(edit self, model: Model) {
  var edges = @ramp.pins.map(pin => pin.x)
  edges.insert(0, 0)
  edges.push(1000)
  stretches = List.filled_by(edges.size - 1, i => (edges[i], edges[i + 1]))
  (left, right) = stretches.max_by(((from, to)) => to - from) else return
  x = F64(left + right) / 20.0
  planks = bend(model.start(), @ramp, model.finish())
  if planks.first_where(plank => plank.to.x >= x) is some(plank) { @pin_at(plank.point_at(x)) }
}

fn Bench.unpin(edit self) {
  match @chosen {
    some(:pin(index)) => @ramp.remove_pin(index)
    some(:knob) => @ramp.set_aim(none)
    none => {}
  }
}

fn Bench.choose_next(edit self) {
  grips = @grips()
  position = grips.find_where(grip => @chosen == grip) else -1
  @chosen = grips[(position + 1) % grips.size]
}

fn Bench.nudge(edit self, model: Model, across: Int, up: Int) {
  match @chosen {
    some(:pin(index)) => {
      pin = @ramp.pins[index]
      @ramp.move_pin(index, Pin.nearest(pin.x + across, pin.y + up))
    }
    some(:knob) => @aim_at(@degrees(model) - across - up)
    none => {}
  }
}
