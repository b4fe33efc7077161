// The request whose letter is open, and what it allows.
import ../rules/requests { Request }
import ./notebook_page
import ./pealing
import ./save

// This is none while the player rings for pleasure.
pub var request: Request? = save.next_request(none)
pub live next_request = save.next_request(@request)
pub live lowest = @request?.lowest else 0
pub live may_wait = @request?.may_wait else true

// Another letter has other bells, so the peal and the notebook's page don't carry over to it.
pub fn choose(choice: Request?) {
  if choice == @request { return }
  pealing.clear()
  notebook_page.forget()
  @request = choice
}
