// The models that a player has built or received.
import json { Json }

import ./design { Design, Signed }
import ./kept { Kept, Work }
import ./ramp { Ramp }
import ./run { Run }
import ./ticks { Ticks }

pub const max_models = 12

pub data Full {}

// A model's number is never used again, so a tab that's still on a deleted one can't reach another.
pub type Workshop { pub readonly models: Map<Int, Kept> = Map(), next_number: Int = 1 }
  claim @models.size <= max_models
  claim every number, _ in @models { number < @next_number }
  // A signed model stays as it is until it's deleted.
  claim every method {
    every number, before in old @models {
      if before.work is :signed(_) and @models.get(number) is some(after) {
        after.work == before.work
      }
    }
  }
  claim every method {
    if (old self).is_truly_scored() { @is_truly_scored() }
  }

pub Workshop is Json

spec fn Workshop.is_truly_scored(self) -> Bool {
  every _, kept in @models { kept.is_truly_scored() }
}

// Every other model is as it was, with its strip, its threads and its best.
spec fn differ_only_in(number: Int, before: Workshop, after: Workshop) -> Bool {
  every other: Int {
    other == number or after.models.get(other) == before.models.get(other)
  }
}

pub fn Workshop.new() -> Workshop { Workshop {} }

pub fn Workshop.add(edit self, work: Work) -> Int fails Full {
  claim fails == (old @models.size == 12)
  claim if fails { identical(self, old self) }
  claim if succeeds {
    not (old @models).has(result)
      and @models.get(result) == Kept(work)
      and differ_only_in(result, old self, self)
  }

  if @models.size == max_models { fail Full {} }
  @models[@next_number] = Kept(work)
  @next_number += 1
  @next_number - 1
}

// A model that's already kept is opened as it is, even if there's no room for another.
pub fn Workshop.receive(edit self, signed: Signed) -> Int fails Full {
  spec is_known = any _, kept in old @models { kept.work == :signed(signed) }
  claim fails == (old @models.size == 12 and not is_known)
  claim if fails or is_known { identical(self, old self) }
  claim if succeeds { @models.get(result)?.work == :signed(signed) }
  claim if succeeds { differ_only_in(result, old self, self) }
  claim every number, kept in old @models { @models.get(number) == kept }

  work = Work.signed(signed)
  for number, kept in @models {
    if kept.work == work { return number }
  }

  @add(work)
}

pub fn Workshop.remove(edit self, number: Int) {
  claim not @models.has(number) and differ_only_in(number, old self, self)

  @models.retain((other, _) => other != number)
}

// These do nothing to a model that another tab has deleted.

pub fn Workshop.bend(edit self, number: Int, ramp: Ramp) {
  claim differ_only_in(number, old self, self)

  if edit @models.get(number) is some(kept) { kept.bend(ramp) }
}

pub fn Workshop.record(edit self, number: Int, ramp: Ramp, run: Run) {
  claim differ_only_in(number, old self, self)

  if edit @models.get(number) is some(kept) { kept.record(ramp, run) }
}

pub fn Workshop.redesign(edit self, number: Int, design: Design) {
  claim differ_only_in(number, old self, self)

  if edit @models.get(number) is some(kept) { kept.redesign(design) }
}

pub fn Workshop.sign(edit self, number: Int, offered: Ticks?) {
  claim differ_only_in(number, old self, self)
  claim if (old @models).get(number)?.work is some(:unsigned(_)) {
    if @models.get(number)?.signed() is some(signed) { signed.architects_tea == offered }
  }

  if edit @models.get(number) is some(kept) { kept.sign(offered) }
}
