import browser
import icons { Icon }
import widgets/toasts

action copy_link() {
  skip if running

  if await Clipboard.write(window.location.href) {
    toasts.show("Link copied. It opens this plan.", kind: :success)
  } else {
    toasts.show("This browser wouldn't copy it. The link is in the address bar.", kind: :error)
  }
}

pub view ShareButton() {
  <button on.click={copy_link()}><Icon name={icons.link}/><span>"Copy link"</span></button>
}
