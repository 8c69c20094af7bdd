import colors as std_colors

fn oklab_of(color: Str) -> (F64, F64, F64) {
  (std_colors.parse(color) else panic("it isn't a color")).to_oklab()
}

// The eye can just tell a difference of 0.02, and black is 1 from white.
fn difference(one: Str, other: Str) -> F64 {
  (a, b) = (oklab_of(one), oklab_of(other))
  ((a.0 - b.0).powi(2) + (a.1 - b.1).powi(2) + (a.2 - b.2).powi(2)).sqrt()
}

test "each thread is easy to tell from the others, from both strips and from its own trim" {
  yarn = each(Yarn.all)
  for other in Yarn.all {
    expect other == yarn or difference(yarn.color, other.color) > 0.25
  }

  for edge in [colors.wood_edge, colors.friend] { expect difference(yarn.color, edge) > 0.2 }
  expect difference(yarn.color, colors.wood) > 0.15 and difference(yarn.color, yarn.trim) > 0.35
}
