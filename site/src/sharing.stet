// Copies a link to a match in the shift's kitchen, and opens one that the page was loaded with.
import browser
import icons { Icon }
import router
import widgets/toasts
import ./rules/link_format { link_query, read_link }
import ./rules/matchday { MatchNumber }
import ./shift

// `number` is none while what's been typed isn't a match.
pub view CopyLink(number: MatchNumber?) {
  <button type="button" disabled={number is none} on.click={await copy_link(number else return)}>
    <Icon name={icons.link}/>"Copy link"
  </button>
}

fn copy_link(number: MatchNumber) {
  address = "{window.origin}{window.location.pathname}?{link_query(number, shift.menu)}"
  if await Clipboard.write(address) {
    toasts.show("Copied a link to match {number} in this kitchen.", kind: :success)
  } else {
    toasts.show("This browser wouldn't copy it. The link is {address}", kind: :error, duration: 0s)
  }
}

// The link is taken out of the address, so that a reload or Back can't apply it again.
task open_link {
  match read_link(window.location.search.strip_prefix("?") else "") {
    :absent => return
    :unusable => toasts.show(
      "That link can't be used, because some of its figures are missing or not allowed. Nothing has changed.",
      kind: :error,
      duration: 0s,
    )
    :to_match(number, menu) => _ = shift.start_or_carry_on(number, menu)
  }

  router.replace("/")
}
