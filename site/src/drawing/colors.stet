// The colors that more than one part of the picture uses.
pub const ink = "#33302b"
pub const pencil = "rgb(51 48 43 / 0.55)"
pub const shadow = "rgb(48 40 28 / 0.22)"
pub const card = "#fffdf8"
pub const wood = "#ecc78a"
pub const wood_edge = "#a26a2e"
pub const brass = "#c8962f"
pub const player = "#cf3f2a"
pub const friend = "#17707c"
pub const architect = "#2456b0"
