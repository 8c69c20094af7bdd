// The row of models to choose from.
import widgets/tabs

import ./game
import ./rules/models

pub view Shelf() {
  <tabs.Tabs
    id="models"
    class="shelf"
    aria-label="Models"
    items={List.filled_by(models.all.size, index => index)}
    selected={game.model_index}
    on.select={game.open(value)}
  >
    view label(index) {
      <span>"{index + 1}"<span class="sr-only">". {models.all[index].title}"</span></span>
    }
  </tabs.Tabs>
}
