// The row of models to choose from, and the cups that each has earned.
import icons { Icon }
import widgets/tabs

import ./game
import ./rules/cups { cups }
import ./rules/models
import ./saves
import ./showing

pub view Shelf() {
  <tabs.Tabs
    id="models"
    class="shelf"
    aria-label="Models"
    items={List.filled_by(models.all.size, index => index)}
    selected={if showing.place is :shelf(index) { index } else { -1 }}
    on.select={game.open(:shelf(value))}
  >
    view label(index) {
      model = models.all[index]
      <span class="model" data-tip={model.title}>
        "{index + 1}"
        <span class="sr-only">{model.title}</span>
        <Cups
          earned={cups(saves.notebook_of(model).best_tea(), models.architects_teas[index])}
          shown={3}
        />
      </span>
    }
  </tabs.Tabs>
}

pub view Cups(earned: Int, shown: Int) {
  <span class="cups" role="img" aria-label={earned.with_noun("cup", "cups")}>
    for cup in 1..=shown {
      <span class.earned={cup <= earned}><Icon name={icons.coffee}/></span>
    }
  </span>
}
