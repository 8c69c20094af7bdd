// The two canvases that show the model, and the pointer that works on it.
import browser

import ./bending
import ./building
import ./drawing/backdrop
import ./drawing/brush { Brush, camera_of }
import ./drawing/camera { Camera }
import ./game
import ./keys
import ./racing
import ./rules/grips { Grip, grip_near }
import ./rules/model { Model }
import ./rules/vector { Vector }
import ./scene
import ./showing
import ./typing
import ./words { name_of }

const mouse_reach_pixels = 18.0
const finger_reach_pixels = 24.0

// Where a pointer is in the model, how far from there it can grab, and a pixel, all in meters.
data Hand { at: Vector, reach: F64, pixel: F64 }

// How far it has to move before a part follows, so that a shaky tap moves nothing. That's about 4
// pixels, and a little more for a finger than for a mouse.
fn Hand.slack(self) -> F64 { @reach / 5.0 }

var hovering: Hand? = none

// Only the pointer that began a drag can move it or end it.
var dragging_id = 0

// A double click only frees a grip that its own press took hold of.
var did_press_grab = false

live is_over_grip = @hovering is some(hand) and has_grip_near(hand)

fn has_grip_near(hand: Hand) -> Bool {
  if building.board is not none { return part_grip_for(hand) is not none }
  bending.bench.grip_near(showing.model, hand.at, hand.reach) is not none
}

fn part_grip_for(hand: Hand) -> Grip? {
  board = try building.board
  grip_near(board.design.plan, board.chosen, hand.at, hand.reach, hand.pixel)
}

live new_pin = spot_for_new_pin()

fn spot_for_new_pin() -> Vector? {
  if building.board is not none { return none }
  hand = try @hovering
  bending.bench.new_pin_near(showing.model, hand.at, hand.reach)
}

fn hand_of(event: PointerEvent) -> Hand {
  view = Camera { width: event.width, height: event.height }
  pixels = if event.touch { finger_reach_pixels } else { mouse_reach_pixels }
  pixel = 1.0 / view.pixels_a_meter()
  Hand { at: view.to_meters(Vector(event.x, event.y)), reach: pixels * pixel, pixel }
}

fn is_dragged_by(event: PointerEvent) -> Bool { game.is_dragging() and event.id == @dragging_id }

fn press(event: PointerEvent) {
  if event.button != 0 or (game.is_dragging() and event.id != @dragging_id) { return }
  hand = hand_of(event)
  @hovering = none
  @dragging_id = event.id
  if racing.round.phase == :sipping {
    game.go()
  } else if building.board is none {
    game.grab(hand.at, hand.reach)
  } else {
    // Unlike a mouse, a finger leaves the focus in a field.
    _ = await typing.enter()
    if part_grip_for(hand) is some(grip) { building.grab(grip, hand.at, hand.slack()) }
  }

  @did_press_grab = bending.bench.is_dragging()
}

fn move(event: PointerEvent) {
  if is_dragged_by(event) {
    game.drag(hand_of(event).at)
  } else if not event.touch {
    @hovering = hand_of(event)
  }
}

// The backdrop is painted again for each half meter of a drag.
live is_moving = building.sketch is not none

fn keep_backdrop_painted(canvas: HTMLCanvasElement) {
  loop {
    painted = backdrop_inputs(canvas)
    if Brush.on_blank(canvas, is_hurried: @is_moving) is some(brush) {
      backdrop.draw(brush, showing.model)
    }

    while painted == backdrop_inputs(canvas) { _ = await Window.next_frame() }
  }
}

fn backdrop_inputs(canvas: HTMLCanvasElement) -> (Model, Bool, Camera, F64) {
  (showing.model, @is_moving, camera_of(canvas), window.device_pixel_ratio)
}

fn keep_scene_painted(canvas: HTMLCanvasElement) {
  loop {
    now = await Window.next_frame()
    if Brush.on_blank(canvas) is some(brush) { scene.draw(brush, @new_pin, now / 1000.0) }
  }
}

fn label() -> Text {
  if building.board is some(board) {
    return "Your model. The arrow keys move {name_of(board.chosen)}"
  }

  pins = bending.bench.ramp.pins.size.with_noun("pin", "pins")
  "Your strip, aimed {bending.bench.degrees(showing.model)}° down, with {pins}"
}

pub view Stage() {
  <div class="stage">
    <canvas
      id="backdrop"
      aria-hidden="true"
      on.mount={await keep_backdrop_painted(element)}
    ></canvas>
    <canvas
      id="scene"
      role="application"
      tabindex="0"
      aria-label={label()}
      class.can-grab={not racing.round.is_under_way() and (@is_over_grip or @new_pin is not none)}
      class.grabbing={game.is_dragging()}
      on.mount={await keep_scene_painted(element)}
      on.pointerdown={await press(event)}
      on.pointermove={move(event)}
      on.pointerup={if is_dragged_by(event) { game.drop() }}
      on.pointercancel={if is_dragged_by(event) { game.cancel_drag() }}
      on.pointerleave={@hovering = none}
      on.keydown={keys.nudge(event)}
      on.dblclick={if @did_press_grab { game.apply(:unpin) }}
    ></canvas>
  </div>
}
