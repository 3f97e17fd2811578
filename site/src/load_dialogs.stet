// The dialogs that are opened for one load, which other people may change meanwhile.
//
// A row can move or go, so it's the screen that keeps the load as it was `clicked`. The dialog then
// finds that load as it is now. They differ in where they look, and in what a change does:
//
//   Dialog            Looks            If the load has changed
//   WeighIn           `in_list`        it closes
//   Correction        `from_server`    it shows the new figures, or a notice if there are none
//   PutBackQuestion   `from_server`    it says so, and the server refuses the answer
//   CancelQuestion    `in_list`        it follows, or goes with a notice once the load has gone
import calls { Seen }
import widgets/dialog { AlertDialog, Dialog }
import widgets/toasts
import ../../src/gate
import ../../src/loads { Load }
import ../../src/piles { Pile }
import ./load_text { title }
import ./previews { effect_of_leaving }
import ./weighing { WeighingDialog }

// ## Following a load

// For a dialog that's of no more use once its load has left the screen's list.
fn in_list(clicked: Load, listed: [Load]) -> Load? { listed.first_where(it => it.id == clicked.id) }

// For one that has to outlast that, as when a row is pushed onto the book's next page.
helper from_server(clicked: Load) {
  live saved = Server.gate.one(clicked.id)
  pub live latest = @saved else clicked
}

pub fn pile_of(load: Load, all_piles: [Pile]) -> Pile? {
  all_piles.first_where(it => it.id == load.pile_id)
}

// ## Weighing

// A load that has been put back and accepted again has a new revision, so this stays closed.
pub view WeighIn(clicked: Load, expected: [Load], all_piles: [Pile], on.close) {
  load = in_list(clicked, expected) else return

  if load.revision == clicked.revision and pile_of(load, all_piles) is some(pile) {
    <WeighingDialog load={load} pile={pile} on.close={on.close()}/>
  }
}

// Another manager may even put the load back, and have it delivered to another pile.
pub view Correction(clicked: Load, all_piles: [Pile], on.close) {
  live followed = from_server(clicked)

  load = @followed.latest

  if load.stage is :delivered and pile_of(load, all_piles) is some(pile) {
    <WeighingDialog load={load} pile={pile} on.close={on.close()}/>
  } else {
    <Dialog aria-label="Correct a load" on.close={on.close()}>
      <p>"That load has been put back, so it has no figures to correct."</p>
      <footer><button on.click={on.close()}>"Close"</button></footer>
    </Dialog>
  }
}

// ## Leaving a pile

pub view PutBackButton(load: Load, ...button) {
  <button class="ghost small" aria-label="Put back {title(load)}" ...>"Put back"</button>
}

pub view PutBackQuestion(clicked: Load, all_piles: [Pile], on.close) {
  live followed = from_server(clicked)
  live has_changed = @followed.latest.without_pile_name() != clicked.without_pile_name()

  action put_back() {
    skip if running

    on.close()

    // allow(unchecked-edit): No refresh changes `clicked`.
    await Server.gate.put_back(Seen.of(clicked))
  }

  pile = pile_of(clicked, all_piles) else return

  <Question
    heading="Put {title(clicked)} back in the queue?"
    preview={
      if @has_changed {
        "This load has changed since you chose it, so look at it again first."
      } else {
        effect_of_leaving(clicked, pile)
      }
    }
    decline="Cancel"
    on.close={on.close()}
  >
    <button class="primary" on.click={put_back()}>"Put it back"</button>
  </Question>
}

// This one is drawn by its load's row, whose decision also covers a change from before the click.
// `pile` is none for a load that's still waiting.
pub view CancelQuestion(load: Load, pile: Pile?, on.confirm, on.close) {
  <Question
    heading="Cancel {title(load)}?"
    preview={pile.map(it => effect_of_leaving(load, it))}
    decline="Keep it"
    on.close={on.close()}
  >
    <button class="danger" on.click={on.confirm()}>"Cancel the load"</button>
  </Question>
}

// So that question goes with its row, which could be taken to mean that the load was canceled.
pub view NoticeIfGone(clicked: Load, coming: [Load], on.close) {
  task tell {
    run while in_list(clicked, coming) is none

    toasts.show("That load changed before you could answer, and is no longer to come.")
    on.close()
  }
}

// This isn't `dialog.confirm`, whose words are fixed as it opens, since a preview follows its pile.
view Question(heading: Str, preview: Text?, decline: Str, children: view(), on.close) {
  <AlertDialog aria-label={heading} on.close={on.close()}>
    <hgroup>
      <h2>{heading}</h2>
      if preview is some(text) { <p role="status">{text}</p> }
    </hgroup>
    <footer>
      <button on.click={on.close()}>{decline}</button>
      children()
    </footer>
  </AlertDialog>
}
