// A signed model's link: offering it, and opening one that the page has been given.
import browser
import icons { Icon }
import router
import widgets/toasts

import ./game
import ./rules/design { Signed }
import ./rules/link { BadLink, fragment_for, read_fragment }
import ./rules/workshop { Full }
import ./saves
import ./words { refusal_of, workshop_is_full }

live page_path: Text = router.url.cut('#').0

// A link that's pasted into an open tab only changes its address.
task open_links {
  restart on router.url

  fragment = router.fragment()
  if fragment.is_empty() { return }
  refuse.stop()

  // Once the link is out of the address, a reload returns to whichever model is on show.
  router.replace(Href.on_this_site(@page_path) else "/")
  game.open(saves.receive(read_fragment(fragment))) catch e {
    match e {
      BadLink(bad) => refuse(refusal_of(bad))
      Full(_) => refuse(workshop_is_full)
    }
  }
}

// A link may open in a tab that nobody is looking at, so this stays until it's dismissed, or
// another link is opened.
action refuse(why: Text) {
  restart if running

  _ = await toasts.show_with_button(why, "OK", kind: :error, duration: 0s)
}

action copy_link(address: Text) {
  skip if running

  if await Clipboard.write(address) {
    toasts.show("The link is copied.", kind: :success)
  } else {
    toasts.show("This browser wouldn't copy the link, so copy it from its box.", kind: :warning)
    Window.focus("link")
  }
}

pub view Link(signed: Signed) {
  var origin = window.origin
  live address = "{@origin}{@page_path}#{fragment_for(signed)}"

  <input
    id="link"
    aria-label="Link"
    readonly
    value={@address}
    on.focus={document.element("input#link").select()}
  />
  <button id="copy-link" on.click={copy_link(@address)}>
    <Icon name={icons.link}/>"Copy link"
  </button>
}
