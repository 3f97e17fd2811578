// A waiting load, with what it would do to each open pile.
import calls { Seen }
import widgets/dialog { Dialog }
import widgets/toasts
import ../../src/decisions
import ../../src/loads { Load }
import ../../src/outlook { Outlook }
import ../../src/piles { Pile }
import ./layout { DialogButtons, Field }
import ./load_text { LoadText, title }
import ./outlook_views { sentence }
import ./verdict { Verdict }

pub view WaitingRow(load: Load, chances: Outlook?, open: [Pile]) {
  live decision = calls.deciding_on(load)
  var is_declining = false

  <li>
    <LoadText load={load}/>
    <div class="verdicts">
      for pile in open {
        <Verdict
          pile={pile}
          after={pile.held.plus(load.portion)}
          aria-label="Accept {title(load)} for {pile.name}"
          on.click={
            await Server.decisions.accept(@decision.seen, pile.id)
            toasts.show("Accepted for {pile.name}.", kind: :success)
          }
        />
      }
      if chances is some(known) and known is not :fits(_) {
        <small class="hint">{sentence(known)}</small>
      }
    </div>
    <button class="ghost small" aria-label="Decline {title(load)}" on.click={@is_declining = true}>
      "Decline"
    </button>
    if @is_declining {
      <Dialog aria-label="Decline a load" on.close={@is_declining = false}>
        <form on.submit={await Server.decisions.decline(@decision.seen, form)}>
          <h2>"Decline {title(load)}?"</h2>
          <Field label="Reason, for the hauler" name="reason" placeholder="Optional"/>
          <DialogButtons accept="Decline it" on.close={@is_declining = false}/>
        </form>
      </Dialog>
    }
  </li>
}
