// The bar under the model.
import icons { Icon }

import ./bending
import ./building
import ./drafting_panel { DraftingPanel }
import ./game
import ./gauge { Gauge }
import ./racing
import ./rules/ramp { Ramp }
import ./rules/round { Phase }
import ./showing
import ./spools { Spools }
import ./workshop_bar { WorkshopBar }

table go_label(phase: Phase) -> Str {
  :bending   => "Send her off"
  :sipping   => "Let go"
  :riding(_) => "Whee!"
  else       => "Go again"
}

pub view Controls() {
  if showing.kept is some(kept) { <WorkshopBar kept={kept}/> }
  if building.board is some(board) {
    <DraftingPanel board={board}/>
  } else {
    <div class="controls under"><Spools/><Tools/></div>
  }
  <div class="controls">
    <Gauge/>
    <div class="row play">
      <button
        class="ghost"
        disabled={racing.round.phase == :bending}
        on.click={racing.back_to_roof()}
      >
        <Icon name={icons.rotate_ccw}/>"Back to the roof"
      </button>
      <button
        id="go"
        class="primary"
        aria-disabled={racing.round.phase is :riding(_)}
        on.click={game.go()}
      >
        {go_label(racing.round.phase)}
      </button>
    </div>
  </div>
}

view Tools() {
  live is_busy = racing.round.is_under_way()
  live can_unpin = match bending.bench.chosen {
    some(:knob) => bending.bench.ramp.aim is not none
    some(:pin(_)) => true
    none => false
  }

  <div class="row tools" role="group" aria-label="Tools">
    <button
      class="ghost"
      disabled={@is_busy or not bending.bench.can_undo()}
      on.click={game.apply(:undo)}
    >
      <Icon name={icons.undo_2}/>"Undo"
    </button>
    <button class="ghost" disabled={@is_busy or not @can_unpin} on.click={game.apply(:unpin)}>
      <Icon name={icons.pin_off}/>"Unpin"
    </button>
    <button
      class="ghost"
      disabled={@is_busy or bending.bench.ramp == Ramp.straight()}
      on.click={game.apply(:replace(Ramp.straight()))}
    >
      <Icon name={icons.ruler}/>"Straighten"
    </button>
    if showing.architects_tea is not none {
      <button
        class="ghost"
        aria-pressed={showing.shows_answer}
        disabled={@is_busy or not showing.may_see_answer}
        on.click={game.toggle_answer()}
      >
        <Icon name={icons.drafting_compass}/>"Architect's line"
      </button>
    }
  </div>
}
