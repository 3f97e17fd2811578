// Where a hauler offers loads, and follows those that are still to come.
import calls
import icons { Icon }
import widgets/dialog
import ../../src/loads { Load }
import ../../src/materials
import ../../src/outlook { Outlook }
import ../../src/piles { Pile }
import ./layout { Shell }
import ./load_text { effect_of_leaving, LoadText, StageBadge, title }
import ./offer_form { OfferForm }
import ./outlook_views { sentence }

view MyLoadsScreen(material: Text = "") at "/loads" in Shell {
  live coming = await Server.loads.mine()
  live materials = await Server.materials.list()
  live outlooks = await Server.outlook.of_waiting()
  live all_piles = await Server.piles.list()
  live taken = @materials.filter(it => it.details.is_taken)

  <title>"My loads"</title>
  <header>
    <hgroup>
      <h1>"My loads"</h1>
      <p>"Offer a load, and bring it once it has been accepted."</p>
    </hgroup>
  </header>
  <div class="columns">
    <div class="card stack">
      <h2>"Offer a load"</h2>
      if @taken.is_empty() {
        <p class="muted">"The site isn't taking any materials just now."</p>
      } else {
        <OfferForm materials={@taken} suggested={material}/>
      }
    </div>
    <div class="card wide stack">
      <h2>"Still to come"</h2>
      if @coming.is_empty() {
        <div class="empty"><Icon name={icons.truck}/><p>"You have no loads to bring."</p></div>
      }
      <ul class="list loads">
        for load in @coming {
          <MyLoadRow
            load={load}
            pile={@all_piles.first_where(it => it.id == load.pile_id)}
            chances={@outlooks.get(load.id)}
          />
        }
      </ul>
    </div>
  </div>
}

view MyLoadRow(load: Load, pile: Pile?, chances: Outlook?) {
  live decision = calls.deciding_on(load)

  action cancel() {
    skip if running

    is_sure = await dialog.confirm(
      "Cancel {title(load)}?",
      detail: pile.map(it => effect_of_leaving(load, it)) else "",
      accept: "Cancel the load",
      decline: "Keep it",
      is_destructive: true,
    )
    if is_sure { await Server.loads.cancel(@decision.seen) }
  }

  <li>
    <LoadText load={load} names_hauler={false}/>
    <div class="row actions">
      <StageBadge load={load}/>
      if load.stage is :waiting | :accepted {
        <button class="ghost small" aria-label="Cancel {title(load)}" on.click={cancel()}>
          "Cancel"
        </button>
      }
    </div>
    if chances is some(known) { <small class="hint">{sentence(known)}</small> }
  </li>
}
