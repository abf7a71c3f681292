// Sending a city as a link, and arriving by one.
import browser
import icons { Icon }
import router
import widgets/toasts
import ./link
import ./studio

// The clipboard is behind this port so that a test can refuse it.
pub port Copier {
  write(text: Str) within forever -> copied | refused
}

pub data BrowserCopier {}

pub BrowserCopier is Copier {
  fn write(self, text: Str) -> Copier.write {
    if await Clipboard.write(text) { :copied } else { :refused }
  }
}

// The link that the browser last refused to copy, until its notice is closed.
var refused: Text? = none

action copy_link() {
  skip if running

  @refused = none
  address = "{window.origin}{window.location.pathname}#{link.encode(studio.design)}"
  if await Copier.write(address) is :copied {
    toasts.show("Link copied. It opens this card for anyone.", kind: :success)
  } else {
    @refused = address
  }
}

pub view ShareButton() {
  <button id="copy-link" class="ghost" aria-label="Copy link" on.click={copy_link()}>
    <Icon name={icons.link}/><span class="wide-only">"Copy link"</span>
  </button>
}

fn close_refusal() {
  @refused = none
  Window.focus("copy-link")
}

pub view RefusalNotice() {
  address = @refused else return

  <div class="refusal" role="alert">
    <p>"This browser wouldn't copy the link: " <span class="address">{address}</span></p>
    <button class="ghost icon" aria-label="Dismiss" on.click={close_refusal()}>
      <Icon name={icons.x}/>
    </button>
  </div>
}

pub view LinkNotice() {
  if router.fragment().is_empty() { return }
  <p class="link-notice" role="status">
    if studio.linked is none {
      "That link is damaged, so its city can't be shown."
    } else {
      "This city came from a link. If you change it, your own moves to the “Start from” menu."
    }
    <button class="small" on.click={studio.leave_link()}>"Back to my city"</button>
  </p>
}
