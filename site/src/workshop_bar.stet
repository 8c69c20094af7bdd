// What can be done with the workshop's model that's on show.
import icons { Icon }
import widgets/toasts

import ./building
import ./game
import ./racing
import ./rules/design { signing_tea }
import ./rules/kept { Kept }
import ./rules/ticks { Ticks, time_text }
import ./sending { Link }
import ./showing
import ./typing
import ./workshop_list { Standing, make_copy }

pub view WorkshopBar(kept: Kept) {
  <div class="controls under workshop-bar">
    if kept.signed() is some(signed) {
      <Link signed={signed}/>
      <button
        class="ghost"
        disabled={racing.round.is_under_way()}
        on.click={make_copy(kept.design())}
      >
        <Icon name={icons.hammer}/>"Alter a copy"
      </button>
      <Standing kept={kept}/>
    } else {
      <Modes/>
      <SignOffer kept={kept}/>
    }
  </div>
}

action say_unsigned(why: Text) {
  restart if running

  _ = await toasts.show_with_button("The model wasn't signed, since {why}.", "OK", kind: :warning)
}

fn sign(offered: Ticks?) {
  if not await typing.enter() { return say_unsigned("what you typed was refused") }
  game.sign(offered)
  if showing.kept?.signed() is none { return say_unsigned("the tea on offer has changed") }
  say_unsigned.stop()
  Window.focus("copy-link")
}

view SignOffer(kept: Kept) {
  live offer = if kept.can_be_signed() { kept.notebook.best_tea() } else { none }

  // The offer can change between a pointer's press and its click, even from none at all.
  var offer_at_press: Ticks? = none

  fn offer_seen_by(click: PointerEvent) -> Ticks? {
    // A click that's made by a key has a count of 0, and no pointer's press before it.
    is_by_key = click.click_count == 0
    if is_by_key { @offer } else { @offer_at_press }
  }

  <p id="signing">
    if @offer is some(tea) {
      "Sign it with your {time_text(tea)}, and it never changes."
    } else {
      "To sign it, meet her with at least {time_text(signing_tea)} of tea."
    }
  </p>

  // A field keeps the focus until the click, so that `sign` learns what becomes of its entry.
  <button
    class="sign"
    aria-describedby="signing"
    disabled={@offer is none or racing.round.is_under_way()}
    on.pointerdown={@offer_at_press = @offer}
    on.mousedown={event.prevent_default()}
    on.click={await sign(offer_seen_by(event))}
  >
    <Icon name={icons.signature}/>"Sign"
  </button>
}

view Modes() {
  <div class="segmented" role="group" aria-label="What to work on">
    <button
      aria-pressed={building.board is not none}
      disabled={racing.round.is_under_way()}
      on.click={game.start_building()}
    >
      <Icon name={icons.hammer}/>"Build"
    </button>
    <button aria-pressed={building.board is none} on.click={building.stop()}>
      <Icon name={icons.spline}/>"Bend"
    </button>
  </div>
}
