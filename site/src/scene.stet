// Paints all that moves, from back to front.
import ./drawing/brush { Brush }
import ./drawing/handles { draw_ghost_pin, draw_handles, draw_pressed_pins }
import ./drawing/ramps { draw_player_ramp }
import ./drawing/sledges { draw_friend, draw_player }
import ./game
import ./rules/vector { Vector }

// The seconds only animate steam and scarves. The sledges go by the round's own clock.
pub fn draw(brush: Brush, new_pin: Vector?, seconds: F64) {
  draw_friend(brush, game.model, game.friend, game.round, seconds)
  draw_player_ramp(brush, game.planks)
  if game.round.is_under_way() {
    draw_pressed_pins(brush, game.bench)
  } else {
    draw_handles(brush, game.model.start(), game.bench)
    if new_pin is some(place) { draw_ghost_pin(brush, place) }
  }

  draw_player(brush, game.model, game.ride, game.round, seconds)
}
