// Paints all that moves, from back to front.
import ./drawing/brush { Brush }
import ./drawing/handles { draw_ghost_pin, draw_handles }
import ./drawing/ramps { draw_player_ramp }
import ./game
import ./rules/vector { Vector }

pub fn draw(brush: Brush, new_pin: Vector?) {
  draw_player_ramp(brush, game.planks)
  draw_handles(brush, game.model.start(), game.bench)
  if new_pin is some(place) { draw_ghost_pin(brush, place) }
}
