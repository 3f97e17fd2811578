// Recording what a load really weighed, and how wet it was.
import calls { Seen }
import editing { Draft }
import widgets/dialog { Dialog }
import ../../share/words
import ../../src/gate
import ../../src/loads { Load }
import ../../src/piles { Pile }
import ./gauges { MoistureGauge }
import ./layout { DialogButtons, Field }
import ./load_text { title }
import ./previews { after_weighing, effect }
import ./standing

fn verb(load: Load) -> Str {
  if load.stage is :delivered { "Correct" } else { "Weigh in" }
}

pub view WeighButton(load: Load, ...button) {
  <button class="small" aria-label="{verb(load)} {title(load)}" ...>{verb(load)}</button>
}

// Weighs in an accepted load, or corrects a delivered one.
pub view WeighingDialog(load: Load, pile: Pile, on.close) {
  live decision = calls.deciding_on(load)

  <Dialog aria-label="{verb(load)} a load" on.close={on.close()}>
    <WeighingForm load={load} seen={@decision.seen} pile={pile} on.close={on.close()}/>
  </Dialog>
}

view WeighingForm(load: Load, seen: Seen<Load>, pile: Pile, on.close) {
  // allow(unchecked-edit): `seen` has these figures, so someone else's change stops the save.
  var draft = Draft.of(load.portion)

  <form
    edits={edit @draft}
    key={load.id}
    on.submit={
      await Server.gate.weigh_in(seen, form)
      on.close()
    }
  >
    <hgroup>
      <h2>"{load.material} from {load.hauler}"</h2>
      <p>"Offered as {words.weight(load.offered_kg)}. Enter what came."</p>
    </hgroup>
    <div class="halves">
      <Field label="Weight (kg)" value={edit @draft.kg} inputmode="numeric" required/>
      <Field label="Water content (%)" value={edit @draft.water} inputmode="numeric" required/>
    </div>
    if @draft.value() is some(portion) {
      after = after_weighing(load, pile, portion)
      is_amiss =
        not pile.is_open or after.held.problem(pile.limits) is not none or standing.is_marked(after)
      <MoistureGauge held={after.held} limits={pile.limits}/>
      <p class="alert" class.warning={is_amiss}>{effect(after)}</p>
    }
    <DialogButtons accept="Record it" on.close={on.close()}/>
  </form>
}
