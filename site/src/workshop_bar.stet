// What can be done with the workshop's model that's on show.
import icons { Icon }

import ./building
import ./game
import ./rules/kept { Kept }

pub view WorkshopBar(kept: Kept) {
  <div class="controls under workshop-bar">
    if kept.work is :unsigned(_) { <Modes/> }
  </div>
}

view Modes() {
  <div class="segmented" role="group" aria-label="What to work on">
    <button
      aria-pressed={building.board is not none}
      disabled={game.round.is_under_way()}
      on.click={building.start()}
    >
      <Icon name={icons.hammer}/>"Build"
    </button>
    <button aria-pressed={building.board is none} on.click={building.stop()}>
      <Icon name={icons.spline}/>"Bend"
    </button>
  </div>
}
