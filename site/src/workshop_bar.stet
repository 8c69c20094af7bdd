// What can be done with the workshop's model that's on show.
import icons { Icon }

import ./building
import ./game
import ./rules/design { signing_tea }
import ./rules/kept { Kept }
import ./rules/ticks { time_text }
import ./sending { Link }
import ./workshop_list { Standing, make_copy }

pub view WorkshopBar(kept: Kept) {
  <div class="controls under workshop-bar">
    if kept.signed() is some(signed) {
      <Link signed={signed}/>
      <button
        class="ghost"
        disabled={game.round.is_under_way()}
        on.click={make_copy(kept.design())}
      >
        <Icon name={icons.hammer}/>"Alter a copy"
      </button>
      <Standing kept={kept}/>
    } else {
      <Modes/>
      <Signing kept={kept}/>
    }
  </div>
}

view Signing(kept: Kept) {
  <p id="signing">
    if kept.can_be_signed() and kept.notebook.best_tea() is some(tea) {
      "Sign it with your {time_text(tea)}, and it never changes."
    } else {
      "To sign it, meet her with at least {time_text(signing_tea)} of tea."
    }
  </p>
  <button
    class="sign"
    aria-describedby="signing"
    disabled={not kept.can_be_signed() or game.round.is_under_way()}
    on.click={
      game.sign()
      Window.focus("copy-link")
    }
  >
    <Icon name={icons.signature}/>"Sign"
  </button>
}

view Modes() {
  <div class="segmented" role="group" aria-label="What to work on">
    <button
      aria-pressed={building.board is not none}
      disabled={game.round.is_under_way()}
      on.click={building.start()}
    >
      <Icon name={icons.hammer}/>"Build"
    </button>
    <button aria-pressed={building.board is none} on.click={building.stop()}>
      <Icon name={icons.spline}/>"Bend"
    </button>
  </div>
}
