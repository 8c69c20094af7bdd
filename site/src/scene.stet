// Paints all that moves, from back to front.
import ./drawing/brush { Brush }
import ./drawing/handles { draw_ghost_pin, draw_handles, draw_pressed_pins }
import ./drawing/obstacles { draw_door, uncover_block }
import ./drawing/pencil { draw_first_hints, draw_forecast, draw_offcuts }
import ./drawing/ramps { draw_player_ramp, draw_player_stilts }
import ./drawing/sledges { draw_friend, draw_player }
import ./game
import ./rules/ramp { Ramp }
import ./rules/vector { Vector }

// The seconds only animate steam and scarves. The sledges go by the round's own clock.
pub fn draw(brush: Brush, new_pin: Vector?, seconds: F64) {
  draw_friend(brush, game.model, game.friend, game.round, seconds)
  draw_player_stilts(brush, game.planks)
  for block in game.model.blocks { uncover_block(brush, block) }
  draw_player_ramp(brush, game.planks)
  for door in game.model.doors { draw_door(brush, door, door_clock()) }
  if game.round.stage == :bending { draw_notes(brush) }
  if game.round.is_under_way() {
    draw_pressed_pins(brush, game.bench)
  } else {
    draw_handles(brush, game.model.start(), game.bench)
    if new_pin is some(place) { draw_ghost_pin(brush, place) }
  }

  draw_player(brush, game.model, game.ride, game.round, seconds)
}

fn draw_notes(brush: Brush) {
  draw_offcuts(brush, game.model, game.bench.ramp)
  draw_forecast(brush, game.model, game.ride, game.forecast)
  if game.model_index == 0 and game.bench.ramp == Ramp.straight() {
    draw_first_hints(brush, game.model)
  }
}

// A door that catches the sledge jams.
fn door_clock() -> Int {
  if game.round.stage is :finished(run) and run.verdict == :stopped(:hit_door) {
    return run.release + run.ticks
  }

  game.round.clock()
}
