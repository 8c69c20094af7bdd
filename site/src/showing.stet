// The model that's on show, and all that follows from it alone.
import ./building
import ./rules/kept { Kept }
import ./rules/ride { Ride }
import ./rules/thread { threads_in }
import ./saves { Exhibit, Place }

pub var place = Place.shelf(0)
pub var shows_answer = false

live as_saved = saves.exhibit_at(@place)
live exhibit = as_shown()

// This only lasts until `game.catch_up` has gone back to the shelf.
pub live is_deleted = @as_saved is none

// Running every ride again would slow a drag, so a sketch is shown without them.
fn as_shown() -> Exhibit {
  if building.sketch is some(design) { return Exhibit.of(Kept(:unsigned(design))) }
  @as_saved else saves.on_shelf(0)
}

pub live model = @exhibit.model
pub live notebook = @exhibit.notebook
pub live architects_tea = @exhibit.architects_tea
pub live kept = @exhibit.kept

pub live threads = threads_in(@notebook, @model)
pub live friend = Ride.of_friend(@model)

// The surprise is kept until the player has had a try of their own.
pub live may_see_answer = @architects_tea is not none and not @threads.is_empty()

pub fn turn_to(chosen: Place) {
  @place = chosen
  @shows_answer = false
}

pub fn toggle_answer() { @shows_answer = not @shows_answer }
