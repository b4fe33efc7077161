// How the game works, in a dialog.
import widgets/dialog

pub view Help(on.close, children: view()) {
  <dialog.Dialog class="help" aria-label="How it works" on.close={on.close()}>
    <h2 tabindex="-1" autofocus>"How it works"</h2>
    <p>
      "Set how high each bell starts, how long its clapper is and how long it waits, and then release them. "
      "That's your one pull. From there on, it's up to gravity."
    </p>
    <dl class="kinds">
      <dt>"A long clapper"</dt>
      <dd>"lags behind, and its bell catches it on each swing, which gives steady strokes."</dd>
      <dt>"A short clapper"</dt>
      <dd>"runs ahead. In a high bell it bounces and strikes again, with a doubled knock."</dd>
      <dt>"Somewhere between,"</dt>
      <dd>
        "the two keep time and never meet. Cologne Cathedral's Kaiserglocke was hung in the 1870s, "
        "and wouldn't ring for just that reason."
      </dd>
    </dl>
    <p>
      "A note sounds only when a clapper meets its bell, and a harder blow is louder. "
      "A clapper that stays against the rim counts as one stroke. "
      "A request is judged once the bells are still, from the strokes on the timeline."
    </p>
    <p>
      "Finish, or F, skips to the end of the peal and gives the verdict at once. "
      "Any strokes still to come are drawn and counted, but don't sound. Catching the bells ends a peal unjudged."
    </p>
    <p>
      "Once the notebook has a bell's height and clapper, hollow pencil marks show where its strokes will fall. "
      "A wait moves them all later, and changes nothing else."
    </p>
    children()
    <button class="primary" on.click={on.close()}>"Back to the bells"</button>
  </dialog.Dialog>
}
