// Where a hauler offers loads, and follows those that are still to come.
import calls
import icons { Icon }
import widgets/toasts
import ../../src/loads { Load }
import ../../src/materials
import ../../src/outlook { Outlook }
import ../../src/piles { Pile }
import ./layout { Shell }
import ./leaving { CancelQuestion }
import ./load_text { LoadText, StageBadge, title }
import ./offer_form { OfferForm }
import ./outlook_views { sentence }

view MyLoadsScreen(material: Text = "") at "/loads" in Shell {
  live coming = await Server.loads.mine()
  live materials = await Server.materials.list()
  live outlooks = await Server.outlook.of_waiting()
  live all_piles = await Server.piles.list()
  live taken = @materials.filter(it => it.details.is_taken)
  var asked_id: Text? = none  // the load whose question is open

  // A question goes with its row, which could be taken to mean that the load was canceled.
  task tell_if_gone {
    run while @asked_id is some(id) and not @coming.any(it => it.id == id)

    toasts.show("That load changed before you could answer, and is no longer to come.")
    @asked_id = none
  }

  <title>"My loads"</title>
  <header>
    <hgroup>
      <h1>"My loads"</h1>
      <p>"Offer a load, and bring it once it has been accepted."</p>
    </hgroup>
  </header>
  <div class="columns">
    <div class="card stack">
      <h2>"Offer a load"</h2>
      if @taken.is_empty() {
        <p class="muted">"The site isn't taking any materials just now."</p>
      } else {
        <OfferForm materials={@taken} suggested={material}/>
      }
    </div>
    <div class="card wide stack">
      <h2>"Still to come"</h2>
      if @coming.is_empty() {
        <div class="empty"><Icon name={icons.truck}/><p>"You have no loads to bring."</p></div>
      }
      <ul class="list loads">
        for load in @coming {
          <MyLoadRow
            load={load}
            pile={@all_piles.first_where(it => it.id == load.pile_id)}
            chances={@outlooks.get(load.id)}
            asked_id={edit @asked_id}
          />
        }
      </ul>
    </div>
  </div>
}

view MyLoadRow(load: Load, pile: Pile?, chances: Outlook?, edit asked_id: Text?) {
  live decision = calls.deciding_on(load.without_pile_name())

  action cancel() {
    skip if running

    @asked_id = none
    await Server.loads.cancel(@decision.seen)
  }

  <li>
    <LoadText load={load} names_hauler={false}/>
    <div class="row actions">
      <StageBadge load={load}/>
      if load.stage is :waiting | :accepted {
        <button
          class="ghost small"
          aria-label="Cancel {title(load)}"
          on.click={@asked_id = load.id}
        >
          "Cancel"
        </button>
      }
    </div>
    if chances is some(known) { <small class="hint">{sentence(known)}</small> }
    if @asked_id == load.id {
      <CancelQuestion load={load} pile={pile} on.confirm={cancel()} on.close={@asked_id = none}/>
    }
  </li>
}
