// What the browser keeps about each model. The shelf and the workshop are saved apart, so that
// damage to one spares the other, and only this file reads or writes either.
import json
import storage

import ./game
import ./rules/design { Design, Signed }
import ./rules/kept { Kept }
import ./rules/model { Model }
import ./rules/models
import ./rules/notebook { Notebook }
import ./rules/ramp { Ramp }
import ./rules/run { Run }
import ./rules/ticks { Ticks }
import ./rules/workshop { Full, Workshop }

live notebooks = storage.slot("notebooks", Map<Text, Notebook>(), from_text: read_notebooks)
live last_opened = storage.slot("model", "")

// Another tab's work may only be found as this one saves, so any save here can call `catch_up`.
live workshop = storage.slot("workshop", Workshop(), on.outside_change: game.catch_up())

pub live kept_models = @workshop.value.models

fn read_notebooks(saved: Str) -> Map<Text, Notebook>? {
  var all = try json.try_decode<Map<Text, Notebook>>(saved)
  for model in models.all {
    if edit all.get(model.id) is some(found) { found.bring_up_to_date(model) }
  }

  all
}

// Where a model is kept.
pub type Place = shelf(index: Int) | workshop(number: Int)

fn Place.id(self) -> Text {
  match self {
    :shelf(index) => models.all[index].id
    :workshop(number) => "workshop-{number}"
  }
}

pub fn last_place() -> Place {
  places = List.filled_by(models.all.size, index => Place.shelf(index))
    + @kept_models.keys().map(number => Place.workshop(number))
  places.first_where(it => it.id() == @last_opened.value) else :shelf(0)
}

pub fn set_last_place(place: Place) { @last_opened.set(place.id()) }

// A model and all that goes with it, in the same form wherever it's kept.
pub data Exhibit {
  model: Model,
  notebook: Notebook,
  // An unsigned model has no architect, and so no score to aim for.
  architects_tea: Ticks?,
  // This is none on the shelf.
  kept: Kept? = none,
}

pub fn Exhibit.of(kept: Kept) -> Exhibit {
  Exhibit {
    model: kept.model(),
    notebook: kept.notebook,
    architects_tea: kept.architects_tea(),
    kept,
  }
}

pub fn on_shelf(index: Int) -> Exhibit {
  model = models.all[index]
  Exhibit { model, notebook: notebook_of(model), architects_tea: models.architects_teas[index] }
}

pub fn notebook_of(model: Model) -> Notebook { @notebooks.value.get(model.id) else Notebook() }

// This is none if the model has been deleted.
pub fn exhibit_at(place: Place) -> Exhibit? {
  match place {
    :shelf(index) => on_shelf(index)
    :workshop(number) => Exhibit.of(try @kept_models.get(number))
  }
}

pub fn bend(place: Place, ramp: Ramp) {
  match place {
    :shelf(_) => @notebooks.change(all => all.get_or_insert(place.id(), Notebook()).draft = ramp)
    :workshop(number) => @workshop.change(it => it.bend(number, ramp))
  }
}

pub fn record(place: Place, ramp: Ramp, run: Run) {
  match place {
    :shelf(_) =>
      @notebooks.change(all => all.get_or_insert(place.id(), Notebook()).record(ramp, run))
    :workshop(number) => @workshop.change(it => it.record(number, ramp, run))
  }
}

// The rest can only be done in the workshop.

pub fn add_copy_of(design: Design) -> Place fails Full {
  :workshop(@workshop.change(it => it.add(:unsigned(design))))
}

pub fn receive(signed: Signed) -> Place fails Full {
  :workshop(@workshop.change(it => it.receive(signed)))
}

pub fn redesign(number: Int, design: Design) { @workshop.change(it => it.redesign(number, design)) }
pub fn sign(number: Int, offered: Ticks?) { @workshop.change(it => it.sign(number, offered)) }
pub fn delete(number: Int) { @workshop.change(it => it.remove(number)) }
