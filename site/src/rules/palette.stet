// Which thread has which color.

pub const color_count = 6

pub type Color = Int where 0 <= it < color_count
