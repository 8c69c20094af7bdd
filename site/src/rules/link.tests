import ./design { Design }
import ./models
import ./ride { Ride }
import ./run { Run, architects_tea }
import ./samples { sent, signed_garden_wall, tampered }

test "any model that's signed comes back from its link" {
  model = each(models.all)
  design = Design { ..Design.of(model), title: each("A", "<b>\"é\" & 100% #1?</b> 🛷") }
  signing = Signing { design, ramp: model.answer, release: architects_tea(model) }
  signed = Signed.of(signing) else panic("the architect meets her")
  fragment = fragment_for(signed)
  expect read_fragment(fragment) == signed
  expect fragment.bytes.all(it => it is 'a'..='z' | 'A'..='Z' | '0'..='9' | '-' | '_' | '=')
}

expect fragment_for(signed_garden_wall()) == tampered([])

test "a link that's cut short anywhere can't be read" {
  whole = tampered([])
  for size in 0..whole.size { expect read_fragment(whole[..size]) fails BadLink.unreadable }
}

test "a link whose run doesn't earn 0.50 s on its own model is refused" {
  expect read_fragment(tampered([(":32", ":44")])) fails BadLink.unearned
  expect read_fragment(tampered([(":210", ":200")])) fails BadLink.unearned
  expect read_fragment(tampered([(":50", ":21"), (":210", ":49")])) fails BadLink.unearned
  expect read_fragment(tampered([(":50", ":21"), (":210", ":50")])).architects_tea == 50
}

test "a link that breaks a limit is refused" {
  change = each(
    (":90", ":120"),
    (":90", ":97"),
    (":30", ":71"),
    (":112", ":103"),
    ("Garden Wall", ""),
    ("Garden Wall", "1234567890123456789012345678901"),
    (":50", ":91"),
    (":210", ":-1"),
    (`"pins":[]`, `"pins":[{"x":500,"y":200},{"x":400,"y":200}]`),
  )
  expect read_fragment(tampered([change])) fails BadLink.breaks_a_limit
}

test "a link can't name its own score" {
  expect read_fragment(tampered([(":210", `:210,"score":900,"architects_tea":900`)])).architects_tea
    == 210
}

test "a link with any byte changed is refused, or has a meeting that earns its score" (
  place: u16,
  digit: u8,
  byte: u8?,
) {
  var text = concat([sent])
  text[Int(place) % text.size] = byte else ('0' + digit % 10)
  signed = read_fragment("model={codec.base64_url(text)}") catch _ { return }
  model = signed.model()
  run = Run.of(model, Ride.down(model, model.answer), signed.signing.release)
  expect run.tea() == signed.architects_tea and signed.architects_tea >= 50
}
