// The questions before a load leaves its pile. They don't use `dialog.confirm`, whose words are
// fixed as it opens, since a preview has to follow the pile.
import calls { Seen }
import widgets/dialog { AlertDialog }
import ../../src/gate
import ../../src/loads { Load }
import ../../src/piles { Pile }
import ./load_text { title }
import ./previews { effect_of_leaving }

// `pile` is none for a load that's still waiting.
pub view CancelQuestion(load: Load, pile: Pile?, on.confirm, on.close) {
  <Question
    heading="Cancel {title(load)}?"
    preview={pile.map(it => effect_of_leaving(load, it))}
    decline="Keep it"
    on.close={on.close()}
  >
    <button class="danger" on.click={on.confirm()}>"Cancel the load"</button>
  </Question>
}

pub view PutBackButton(load: Load, ...button) {
  <button class="ghost small" aria-label="Put back {title(load)}" ...>"Put back"</button>
}

// `clicked` is the load as its row showed it. The row may move or go while this is open.
pub view PutBackQuestion(clicked: Load, all_piles: [Pile], on.close) {
  live saved = Server.gate.one(clicked.id)
  live has_changed = (@saved else clicked).without_pile_name() != clicked.without_pile_name()

  action put_back() {
    skip if running

    on.close()

    // allow(unchecked-edit): No refresh changes `clicked`.
    await Server.gate.put_back(Seen.of(clicked))
  }

  pile = all_piles.first_where(it => it.id == clicked.pile_id) else return

  <Question
    heading="Put {title(clicked)} back in the queue?"
    preview={
      if @has_changed {
        "This load has changed since you chose it, so look at it again first."
      } else {
        effect_of_leaving(clicked, pile)
      }
    }
    decline="Cancel"
    on.close={on.close()}
  >
    <button class="primary" on.click={put_back()}>"Put it back"</button>
  </Question>
}

view Question(heading: Str, preview: Text?, decline: Str, children: view(), on.close) {
  <AlertDialog aria-label={heading} on.close={on.close()}>
    <hgroup>
      <h2>{heading}</h2>
      if preview is some(text) { <p role="status">{text}</p> }
    </hgroup>
    <footer>
      <button on.click={on.close()}>{decline}</button>
      children()
    </footer>
  </AlertDialog>
}
