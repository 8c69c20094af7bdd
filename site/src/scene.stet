// Paints all that moves, from back to front.
import ./bending
import ./building
import ./drawing/answer { draw_answer }
import ./drawing/blueprint { draw_blueprint }
import ./drawing/brush { Brush }
import ./drawing/camera { behind }
import ./drawing/colors
import ./drawing/grips { draw_ghost_pin, draw_grips, draw_pressed_pins }
import ./drawing/obstacles { draw_door, uncover_block }
import ./drawing/pencil { draw_first_hints, draw_forecast, draw_offcuts }
import ./drawing/ramps { draw_player_ramp, draw_player_stilts, friend_lane }
import ./drawing/sledges { draw_friend, draw_player }
import ./drawing/threads { draw_bead, draw_ghost, draw_numbered_thread, draw_thread, draw_ties }
import ./racing
import ./rules/ramp { Ramp }
import ./rules/thread { Thread, beads_along, rival_of }
import ./rules/vector { Vector }
import ./showing
import ./spools

// The seconds only animate the steam, the scarves and the wheel. The sledges go by the round's own
// clock.
pub fn draw(brush: Brush, new_pin: Vector?, seconds: F64) {
  draw_friend(brush, showing.model, showing.friend, racing.round, seconds)
  draw_player_stilts(brush, bending.planks)
  for block in showing.model.blocks { uncover_block(brush, block) }
  draw_player_ramp(brush, bending.planks)
  for door in showing.model.doors { draw_door(brush, door, door_clock()) }
  if racing.round.is_under_way() { draw_race(brush) } else { draw_study(brush) }
  if racing.round.phase == :bending { draw_notes(brush, seconds) }
  if racing.round.is_under_way() or building.board is not none {
    draw_pressed_pins(brush, bending.bench)
  } else {
    draw_grips(brush, showing.model, bending.bench)
    if new_pin is some(place) { draw_ghost_pin(brush, place) }
  }

  draw_player(brush, showing.model, bending.ride, racing.round, seconds)
  if building.board is some(board) { draw_blueprint(brush, showing.model, board.chosen) }
}

// The old threads fade back, and the sledge drops new beads as it goes.
fn draw_race(brush: Brush) {
  brush.faded(0.3, () => {
    for thread in showing.threads { draw_thread(brush, thread) }
  })

  run = racing.round.run() else return
  tick = min(racing.round.clock() - run.release, run.ticks)
  for thread in showing.threads { draw_ghost(brush, thread, tick) }
  for bead in beads_along(bending.ride.path()[..tick + 1]) {
    draw_bead(brush, bead, 0.38, colors.ink)
  }
}

// The latest thread is tied to the one that's picked, or to the fastest other, or to hers.
fn draw_study(brush: Brush) {
  latest = showing.threads.last() else return
  picked = showing.threads[..showing.threads.size - 1].find_where(it => spools.picked == it.number)
  rival: Thread? = if picked is some(i) { showing.threads[i] } else { rival_of(showing.threads) }
  for thread in showing.threads { draw_thread(brush, thread) }
  if rival is some(other) {
    draw_ties(brush, latest.path, other.path, Vector {})
    draw_numbered_thread(brush, other)
  } else {
    draw_ties(brush, latest.path, showing.friend.path(), behind(Vector {}, friend_lane))
  }

  draw_numbered_thread(brush, latest)
}

fn draw_notes(brush: Brush, seconds: F64) {
  if showing.shows_answer { draw_answer(brush, showing.model, seconds) }
  draw_offcuts(brush, showing.model, bending.bench.ramp)
  draw_forecast(brush, showing.model, bending.ride, bending.forecast)
  if showing.place == :shelf(0) and bending.bench.ramp == Ramp.straight() {
    draw_first_hints(brush, showing.model, bending.bench.place(showing.model, :knob))
  }
}

// A door that catches the sledge jams.
fn door_clock() -> Int {
  if racing.round.phase is :finished(run) and run.verdict == :stopped(:hit_door) {
    return run.release + run.ticks
  }

  racing.round.clock()
}
