import widgets/dialog
import widgets/tabs
import widgets/toasts
import widgets/tooltips

import ./building
import ./controls { Controls }
import ./game
import ./help { Help }
import ./keys
import ./racing
import ./rules/drafting { Drafting }
import ./rules/models
import ./rules/notebook { Notebook }
import ./rules/round { Round }
import ./rules/workshop { Workshop }
import ./shelf { Shelf }
import ./showing
import ./sound { SoundSwitch }
import ./stage { Stage }
import ./typing
import ./words { answer_caption, building_caption, caption_for }
import ./workshop_list { WorkshopDoor }

// No handler or task can score a run unless a round has just played it to its end.
claim before Notebook.record(run: scored) { Round.advance returned some(scored) }
claim before Notebook.record_and_end_reserve(run: scored) { Round.advance returned some(scored) }

// Nor can one sign a model without first entering what's being typed, or if that was refused.
claim before Workshop.sign { typing.enter returned true }

// Taking hold of a part replaces the fields, so what's in them has to be entered first.
claim before Drafting.grab { typing.enter returned _ }

view Page() {
  <main class="light" on.keydown={keys.press(event)}>
    <header>
      <h1>"Leave Last, " <em>"Arrive Together"</em></h1>
      <div class="shelves"><Shelf/><WorkshopDoor/></div>
      <div class="extras"><SoundSwitch/><Help/></div>
    </header>
    <tabs.Panel id="models" class="studio">
      <Stage/>
      <StageCaption/>
    </tabs.Panel>
    <footer><Controls/></footer>
    <tooltips.Tooltips/>
    <toasts.ToastList/>
    <dialog.ConfirmDialog/>
  </main>
}

view StageCaption() {
  live caption = match racing.round.phase {
    :bending if building.board is some(board) => building_caption(board.design, board.chosen)
    :bending if showing.shows_answer => answer_caption(showing.model)
    else => caption_for(showing.model, racing.round.phase)
  }

  <div class="caption" class.measuring={building.board is not none} role="status">
    <h2>{@caption.headline}</h2>
    <p>{@caption.detail}</p>
    if racing.round.has_met()
        and showing.place is :shelf(index)
        and models.all.get(index + 1) is some(next) {
      <button class="small" on.click={game.open(:shelf(index + 1))}>"On to {next.title} →"</button>
    }
  </div>
}
