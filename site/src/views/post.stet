// The village's requests: a tab for each, and the letter that's open.
import icons { Icon }
import widgets/tabs
import ../letters { letter }
import ../rules/requests { Request }
import ../state/desk
import ../state/link_bells
import ../state/save

// The last tab has no request.
const choices: List<Request?> = Request.all.map(request => some(request)) + [none]

fn tab_name(choice: Request?) -> Text {
  request = choice else return "Ring for pleasure"
  title = "{Int(request) + 1}. {letter(request).title}"
  if save.met.has(request) { "{title} (done)" } else { title }
}

pub view Post() {
  <section class="post" aria-label="Village requests">
    <header>
      <h2>"Village requests"</h2>
      <span class="score">"{save.met_count} of {Request.all.size} done"</span>
    </header>
    <tabs.Tabs
      id="requests"
      aria-label="Requests"
      items={choices}
      selected={desk.request}
      on.select={desk.choose(value)}
    >
      view label(choice) { <Seal choice={choice}/> }
    </tabs.Tabs>
    <tabs.Panel id="requests">
      if desk.request is some(request) {
        <RequestLetter key={request} request={request}/>
      } else {
        <Leisure/>
      }
    </tabs.Panel>
  </section>
}

view Seal(choice: Request?) {
  live is_done = choice is some(request) and save.met.has(request)

  <span class="seal" class.done={@is_done} aria-hidden="true" data-tip={tab_name(choice)}>
    if choice is some(request) { "{Int(request) + 1}" } else { <Icon name={icons.music}/> }
  </span>
  <span class="sr-only">{tab_name(choice)}</span>
}

// The plea and the thanks lie one on the other, with just one showing. So the letter keeps its size
// when its request is met, and doesn't move the buttons below it from under a finger.
view RequestLetter(request: Request) {
  <div class="sheets">
    for is_done in [false, true] { <Sheet request={request} is_done={is_done}/> }
  </div>
}

view Sheet(request: Request, is_done: Bool) {
  live words = letter(request)

  <article class="letter" class.underneath={is_done != save.met.has(request)}>
    <h3>
      {@words.title} if is_done { <span class="stamp">"Done"</span> }
    </h3>
    <p class="plea">
      {if is_done { @words.thanks } else { @words.plea }}
    </p>
    <p class="from">{@words.from}</p>
    <p class="terms">{@words.terms}</p>
    if not is_done {
      <details><summary>"A hint"</summary><p>{@words.hint}</p></details>
    } else if desk.next_request is some(next) and next != request {
      <button class="next" on.click={desk.choose(next)}>
        "Next request" <Icon name={icons.arrow_right}/>
      </button>
    } else {
      <p class="finale">"Every window in the village is lit. Thank you, ringer."</p>
    }
  </article>
}

view Leisure() {
  <article class="letter">
    <h3>"Ring for pleasure"</h3>
    <p class="plea">
      "Nobody is counting. Take all three to the top and hear them tumble, or hunt for a rhythm that you like."
    </p>
    if link_bells.in_use is not none {
      <p class="terms">"These bells came from a link, and aren't saved."</p>
      <button class="next" on.click={link_bells.save_as_own()}>"Save them in place of mine"</button>
      <button class="next" on.click={link_bells.give_back()}>"Back to my own bells"</button>
    }
  </article>
}
