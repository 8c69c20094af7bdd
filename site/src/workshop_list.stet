// The way into the workshop, and the list of the models that it keeps.
import icons { Icon }
import widgets/dialog
import widgets/toasts

import ./game
import ./racing
import ./rules/cups { cups }
import ./rules/design { Design }
import ./rules/kept { Kept }
import ./rules/models
import ./rules/workshop { max_models }
import ./saves
import ./shelf { Cups }
import ./showing
import ./words { workshop_is_full }

var is_open = false

// Nothing can be changed during a round, so coming in calls it off.
fn open() {
  game.drop()
  if racing.round.is_under_way() { racing.back_to_roof() }
  @is_open = true
}

pub fn make_copy(design: Design) {
  game.open(saves.add_copy_of(design)) catch _ {
    toasts.show(workshop_is_full, kind: :warning)
    return
  }

  @is_open = false
  game.start_building()
}

action ask_to_delete(number: Int, title: Text) {
  skip if running

  detail = "Its strip, threads and best go with it."
  if await dialog.confirm(
    "Delete “{title}”?",
    detail: detail,
    accept: "Delete",
    is_destructive: true,
  ) {
    game.delete(number)
  }
}

pub view WorkshopDoor() {
  <button class="ghost workshop-door" aria-current={showing.kept is not none} on.click={open()}>
    <Icon name={icons.hammer}/>"Workshop"
  </button>
  if @is_open {
    <dialog.Dialog class="workshop" aria-label="The workshop" on.close={@is_open = false}>
      <header class="row">
        <h2>"The workshop"</h2>
        <button class="end" on.click={@is_open = false}>"Close"</button>
      </header>
      <h3>
        "Your models " <small class="muted">"{saves.kept_models.size} of {max_models}"</small>
      </h3>
      if saves.kept_models.is_empty() {
        <p class="muted">"The models that you build, and those that you're sent, are kept here."</p>
      }
      <ul class="list" tabindex="-1">
        for number, kept in saves.kept_models { <Row number={number} kept={kept}/> }
      </ul>
      <h3>"Start a new one from a copy of"</h3>
      <div class="originals">
        for model in models.all {
          <button on.click={make_copy(Design.of(model))}>{model.title}</button>
        }
      </div>
    </dialog.Dialog>
  }
}

view Row(number: Int, kept: Kept) {
  live title = kept.design().title

  <li>
    <button
      class="plain title"
      aria-current={showing.place == :workshop(number)}
      on.click={
        game.open(:workshop(number))
        @is_open = false
      }
    >
      {@title}
    </button>
    <Standing kept={kept}/>
    <button class="ghost small" aria-label="Copy {@title}" on.click={make_copy(kept.design())}>
      "Copy"
    </button>
    <button
      class="ghost small"
      aria-label="Delete {@title}"
      on.click={ask_to_delete(number, @title)}
    >
      "Delete"
    </button>
  </li>
}

pub view Standing(kept: Kept) {
  if kept.architects_tea() is some(architects_tea) {
    <Cups earned={cups(kept.notebook.best_tea(), architects_tea)} shown={3}/>
  } else {
    <span class="badge">"unsigned"</span>
  }
}
