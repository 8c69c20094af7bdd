// A signed model as the end of a link. It follows the #, so no server ever sees it.
import codec
import json

import ./design { Signed, Signing }

const prefix = "model="

pub type BadLink = unreadable | breaks_a_limit | unearned

pub fn fragment_for(signed: Signed) -> Text {
  prefix + codec.base64_url(json.encode(signed.signing))
}

pub fn read_fragment(fragment: Str) -> Signed fails BadLink {
  code = fragment.strip_prefix(prefix) else fail BadLink.unreadable
  text = codec.from_base64(code) else fail BadLink.unreadable
  signing = json.decode<Signing>(text) catch e {
    if e.cause == :invalid and not e.has_wrong_form() { fail BadLink.breaks_a_limit }
    fail BadLink.unreadable
  }

  Signed.of(signing) else fail BadLink.unearned
}
