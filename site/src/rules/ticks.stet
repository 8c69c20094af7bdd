// The game counts time in whole hundredths of a second, so that no run depends on the frame rate.
pub const ticks_per_second = 100

// Nothing takes this long but a sledge that has all but stopped.
pub const longest = 3000

pub type Ticks = Int where 0 <= it <= longest

pub fn ticks_in(seconds: F64) -> Ticks {
  claim if 0.0 <= seconds <= 30.0 { (F64(result) - seconds * 100.0).abs() <= 0.500001 }

  (seconds * F64(ticks_per_second)).round().to_int_clamped(0, longest)
}

pub fn seconds_in(ticks: Int) -> F64 { F64(ticks) / F64(ticks_per_second) }

pub fn time_text(ticks: Int) -> Text { "{seconds_in(ticks).to_fixed(2)} s" }

expect ticks_in(1.236) == 124 and time_text(105) == "1.05 s"
