// What the page says at each phase of a round.
import ./rules/design { Design }
import ./rules/link { BadLink }
import ./rules/model { Model }
import ./rules/plan { Part, meters_in }
import ./rules/ride { Mishap, Ride }
import ./rules/round { Phase }
import ./rules/run { Run }
import ./rules/ticks { time_text }

pub data Caption { headline: Text, detail: Text }

fn Caption.new(headline: Str, detail: Str) -> Caption { Caption { headline, detail } }

pub fn caption_for(model: Model, phase: Phase) -> Caption {
  match phase {
    :bending => Caption(model.title, model.brief)
    :sipping => Caption(
      "She's off",
      "Sip for as long as you dare, then press Space, or the model, to let go.",
    )
    :riding(run) => Caption("After her!", "You gave her {time_text(run.release)}.")
    :finished(run) => verdict_caption(run)
    :never_left =>
      Caption("The tea went cold", "She's at the bottom, and you're still on the roof.")
  }
}

pub fn answer_caption(model: Model) -> Caption {
  ride = time_text(Ride.down(model, model.answer).ticks())
  if model.is_answered_by_cycloid() {
    return Caption("The cycloid", "A rolling wheel draws the fastest way down there is: {ride}.")
  }

  Caption("The architect's line", "It takes {ride}. There may be a faster one.")
}

fn verdict_caption(run: Run) -> Caption {
  ride = "Your ride took {time_text(run.ticks)}."
  match run.verdict {
    :together => {
      headline = "Together, after {time_text(run.tea() else panic("a meeting has tea"))} of tea"
      if run.behind == 0 { return Caption(headline, ride) }
      Caption(
        headline,
        "{ride} You were {time_text(run.behind)} behind her, which comes off your tea.",
      )
    }
    :early(by) => Caption("{time_text(by)} early", "{ride} There was time for more tea.")
    :late(by) => Caption("{time_text(by)} late", "{ride} Leave sooner, or bend a faster curve.")
    :stopped(mishap) => mishap_caption(mishap)
  }
}

fn mishap_caption(mishap: Mishap) -> Caption {
  match mishap {
    :stalled => Caption("Out of puff", "The sledge hadn't the speed to climb that.")
    :out_of_time => Caption("Out of time", "A ride has 30 s to get there. Start more steeply.")
    :grounded => Caption("Into the cork", "Keep the strip above the baseboard.")
    :hit_wall => Caption("Mind the architecture", "Leave room for the sledge, and for your head.")
    :fell_short => Caption("Short of the bank", "Take off more steeply, or lower the far side.")
    :overshot => Caption("Over her head", "The sledge flew past the finish. Ease the last hump.")
    :hit_door => Caption("Caught by the door", "Come at it another way, or at another moment.")
  }
}

pub const workshop_is_full = "The workshop holds twelve models, so delete one to make room."

pub table refusal_of(bad: BadLink) -> Str {
  :unreadable     => "That link can't be read, and may have been cut short."
  :breaks_a_limit => "That link's model breaks the workshop's limits."
  :unearned       => "That link's signing run doesn't earn 0.50 s of tea on its model."
}

pub fn name_of(part: Part) -> Text {
  match part {
    :roof => "Roof"
    :terrace => "Terrace"
    :wall(i) => "Wall {i + 1}"
    :gap(i) => "Gap {i + 1}"
    :door(i) => "Door {i + 1}"
  }
}

fn length_text(halves: Int) -> Text { meters_in(halves).to_fixed(halves % 2) }

fn span_text(from: Int, to: Int) -> Text { "{length_text(from)} to {length_text(to)} m" }

pub fn building_caption(design: Design, part: Part) -> Caption {
  plan = design.plan
  details = match part {
    :roof => "{length_text(plan.roof)} m high"
    :terrace => "{length_text(plan.terrace)} m high"
    :wall(i) => {
      wall = plan.walls[i]
      (across, up) = (span_text(wall.left, wall.right), span_text(wall.bottom, wall.top))
      "{wall.material.name}, {across} across and {up} up"
    }
    :gap(i) => "{span_text(plan.gaps[i].left, plan.gaps[i].right)} across"
    :door(i) => {
      door = plan.doors[i]
      way = if door.is_clockwise { "clockwise" } else { "counterclockwise" }
      "{length_text(door.x)} m across, {length_text(door.y)} m up, "
        + "radius {length_text(door.radius)} m, {door.speed}°/s {way}"
    }
  }

  Caption(design.title, "{name_of(part)}: {details}")
}
