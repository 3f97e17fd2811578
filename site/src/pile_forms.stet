// The dialogs in which a manager opens a pile and changes one.
import editing { Draft }
import widgets/dialog { Dialog }
import ../../src/piles { Pile, Settings }
import ./layout { DialogButtons, Field }
import ./previews { mark_text }
import ./standing

pub view NewPile(on.close) {
  var draft = Draft<Settings>.blank()

  <Dialog aria-label="New pile" on.close={on.close()}>
    <form
      edits={edit @draft}
      key={1}
      on.submit={
        _ = await Server.piles.open(form)
        on.close()
      }
    >
      <h2>"New pile"</h2>
      <PileFields settings={edit @draft}/>
      <p class="muted">"Most piles compost well at 50–60% moisture."</p>
      <DialogButtons accept="Open it" on.close={on.close()}/>
    </form>
  </Dialog>
}

pub view PileEditor(pile: Pile, on.close) {
  var draft = Draft.of(Settings { name: pile.name, limits: pile.limits })

  <Dialog aria-label="Pile settings" on.close={on.close()}>
    <form
      edits={edit @draft}
      key={pile.id}
      on.submit={
        await Server.piles.update(pile.id, form)
        on.close()
      }
    >
      <h2>"Pile settings"</h2>
      <PileFields settings={edit @draft}/>
      if @draft.limits.value() is some(limits) {
        after = Pile { ..pile, limits }
        if standing.flag(after) is some(problem) {
          <p class="alert warning">"With this range, the pile is flagged as {problem.words}."</p>
        }
        if mark_text(after) is some(mark) {
          <p class="alert warning">"With this range, the pile will be {mark}."</p>
        }
      }
      <DialogButtons accept="Save" on.close={on.close()}/>
    </form>
  </Dialog>
}

view PileFields(edit settings: Draft<Settings>) {
  <Field label="Name" value={edit @settings.name} required autocomplete="off"/>
  <Field label="Capacity (kg)" value={edit @settings.limits.capacity} inputmode="numeric" required/>
  <div class="halves">
    <Field
      label="Lowest moisture (%)"
      value={edit @settings.limits.driest}
      inputmode="numeric"
      required
    />
    <Field
      label="Highest moisture (%)"
      value={edit @settings.limits.wettest}
      inputmode="numeric"
      required
    />
  </div>
}
