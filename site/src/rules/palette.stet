// Which thread has which color. That depends on the threads that came before, so it's saved.
import json { Json }

import ./notebook { Attempt }
import ./ramp { Ramp }

// There's one for each of the last four ramps, the starred run and the run in reserve.
const color_count = 6

pub type Color = Int where 0 <= it < color_count

data Dye { ramp: Ramp, color: Color }
Dye is Json

pub type Palette { dyes: List<Dye> = [] }
  // allow(slow-guard): a seventh dye would repeat a color, which ends the test.
  claim every i, dye in @dyes {
    every j in 0..i { @dyes[j].color != dye.color }
  }

pub Palette is Json

pub fn Palette.new() -> Palette { Palette {} }

pub fn Palette.color_of(self, ramp: Ramp) -> Color? {
  @dyes.first_where(it => it.ramp == ramp)?.color
}

// Takes back the colors of threads that have gone, and gives one to each thread that has none.
pub fn Palette.share_out(edit self, shown: [Attempt]) {
  claim every attempt in shown {
    if old @color_of(attempt.ramp) is some(color) { @color_of(attempt.ramp) == color }
  }

  @dyes.retain(dye => shown.any(it => it.ramp == dye.ramp))

  // Going by the number where possible leaves a save that has no palette looking as it did.
  for attempt in shown { @offer(attempt.ramp, attempt.number % color_count) }
  for attempt in shown {
    for color in 0..color_count { @offer(attempt.ramp, color) }
  }
}

fn Palette.offer(edit self, ramp: Ramp, color: Color) {
  if @dyes.all(it => it.ramp != ramp and it.color != color) { @dyes.push(Dye { ramp, color }) }
}
