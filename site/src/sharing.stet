// Sending a city as a link, and arriving by one.
import browser
import icons { Icon }
import router
import widgets/toasts
import ./link
import ./studio

// The clipboard is behind this port so that a test can refuse it.
pub port Copier {
  write(text: Str) within forever -> copied | refused
}

pub data BrowserCopier {}

pub BrowserCopier is Copier {
  fn write(self, text: Str) -> Copier.write {
    if await Clipboard.write(text) { :copied } else { :refused }
  }
}

action copy_link() {
  skip if running

  address = "{window.origin}{window.location.pathname}#{link.encode(studio.design)}"
  if await Copier.write(address) is :copied {
    toasts.show("Link copied. It opens this card for anyone.", kind: :success)
  } else {
    toasts.show("This browser wouldn't copy the link: {address}", kind: :error, duration: 0s)
  }
}

pub view ShareButton() {
  <button class="ghost" aria-label="Copy link" on.click={copy_link()}>
    <Icon name={icons.link}/><span class="wide-only">"Copy link"</span>
  </button>
}

pub view LinkNotice() {
  if router.fragment().is_empty() { return }
  <p class="link-notice" role="status">
    if studio.linked is none {
      "That link is damaged, so its city can't be shown."
    } else {
      "This city came from a link. If you change it, your own moves to the “Start from” menu."
    }
    <button class="small" on.click={studio.leave_link()}>"Back to my city"</button>
  </p>
}
