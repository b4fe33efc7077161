// Sending the bells' settings to a friend, and opening those that were sent.
import browser
import icons { Icon }
import router
import widgets/toasts
import ../rules/link
import ../state/link_bells
import ../state/tower

action copy_link() {
  skip if running

  here = window.location
  address = "{here.origin}{here.pathname}?bells={link.write(tower.plan)}"
  if await Clipboard.write(address) {
    toasts.show("Copied a link that sets the bells just like this.", kind: :success)
  } else {
    toasts.show("Copy this link: {address}", duration: 0s)
  }
}

task open_link {
  text = router.query("bells") else return
  if link.read(text) is some(plan) {
    link_bells.receive(plan)
    toasts.show("Someone has set these bells for you. Release them to hear.")
  } else {
    toasts.show("That link's settings couldn't be read.", kind: :warning)
  }

  // Otherwise a reload would open the link again, whatever the player had gone on to.
  router.replace("/")
}

pub view ShareButton() {
  <button class="ghost" aria-label="Copy link" on.click={copy_link()}>
    <Icon name={icons.link}/>
    <span class="wide-only">"Copy link"</span>
  </button>
}
