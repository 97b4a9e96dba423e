// Links that carry a fern to a friend.
import browser
import icons { Icon }
import router
import widgets/toasts
import ../jobs { Copier }
import ../picture/link_code
import ../state/studio

task open_link {
  code = router.query("fern") else return

  // If the code stayed in the address, a reload would throw away any changes to the fern.
  window.history.replace_state(none, "", window.location.pathname)
  if link_code.decode(code) is some(specimen) {
    studio.look_at(specimen)
  } else {
    toasts.show("That link's fern is damaged, so it wasn't opened.", kind: :warning)
  }
}

pub view ShareButton() {
  <button class="ghost" on.click={await copy_link()}>
    <Icon name={icons.link}/><span class="wording">"Copy link"</span>
  </button>
}

fn copy_link() {
  link =
    "{window.location.origin}{window.location.pathname}?fern={link_code.encode(studio.settled)}"
  if await Copier.copy_text(link) is :copied {
    toasts.show("Copied a link to this fern.", kind: :success)
  } else {
    toasts.show("This browser wouldn't copy the link.", kind: :error)
  }
}
