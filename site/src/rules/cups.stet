// The cups that a score earns, which go by the architect's.
import ./ticks { Ticks }

pub fn two_cup_mark(architects_tea: Ticks) -> Int { architects_tea * 4 / 5 }

// This leaves room for tracing the architect's line by hand.
pub fn three_cup_mark(architects_tea: Ticks) -> Int { architects_tea - 5 }

// Any tea earns a cup, and coming within 0.05 s of the architect earns three.
pub fn cups(tea: Ticks?, architects_tea: Ticks) -> Int {
  spec ticks = tea else 0
  claim (result == 0) == (ticks == 0)
  claim (result == 3) == (ticks > 0 and ticks >= architects_tea - 5)
  claim (result == 1) == (0 < ticks < min(architects_tea * 4 / 5, architects_tea - 5))
  claim 0 <= result <= 3

  earned = tea else return 0
  if earned == 0 { return 0 }
  if earned >= three_cup_mark(architects_tea) { return 3 }
  if earned >= two_cup_mark(architects_tea) { 2 } else { 1 }
}

expect cups(none, 216) == 0 and cups(0, 216) == 0 and cups(1, 216) == 1 and cups(171, 216) == 1
expect cups(172, 216) == 2 and cups(206, 216) == 2 and cups(210, 216) == 2 and cups(318, 334) == 2
expect cups(211, 216) == 3 and cups(216, 216) == 3
