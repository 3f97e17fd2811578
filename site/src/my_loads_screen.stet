// Where a hauler offers loads, and follows those that are still to come.
import calls
import icons { Icon }
import ../../src/loads { Load }
import ../../src/materials
import ../../src/outlook { Outlook }
import ../../src/piles { Pile }
import ./layout { Shell }
import ./load_dialogs { CancelQuestion, NoticeIfGone, pile_of }
import ./load_text { LoadText, StageBadge, title }
import ./offer_form { OfferForm }
import ./outlook_views { sentence }

view MyLoadsScreen(material: Text = "") at "/loads" in Shell {
  live coming = await Server.loads.mine()
  live materials = await Server.materials.list()
  live outlooks = await Server.outlook.of_waiting()
  live all_piles = await Server.piles.list()
  live taken = @materials.filter(it => it.details.is_taken)
  var to_cancel: Load? = none

  <title>"My loads"</title>
  <header>
    <hgroup>
      <h1>"My loads"</h1>
      <p>"Offer a load, and bring it once it has been accepted."</p>
    </hgroup>
  </header>
  <div class="columns">
    <div class="card stack">
      <h2>"Offer a load"</h2>
      if @taken.is_empty() {
        <p class="muted">"The site isn't taking any materials just now."</p>
      } else {
        <OfferForm materials={@taken} suggested={material}/>
      }
    </div>
    <div class="card wide stack">
      <h2>"Still to come"</h2>
      if @coming.is_empty() {
        <div class="empty"><Icon name={icons.truck}/><p>"You have no loads to bring."</p></div>
      }
      <ul class="list loads">
        for load in @coming {
          <MyLoadRow
            load={load}
            pile={pile_of(load, @all_piles)}
            chances={@outlooks.get(load.id)}
            is_asking={@to_cancel?.id == load.id}
            on.ask={@to_cancel = load}
            on.close={@to_cancel = none}
          />
        }
      </ul>
    </div>
  </div>
  if @to_cancel is some(load) {
    <NoticeIfGone clicked={load} coming={@coming} on.close={@to_cancel = none}/>
  }
}

view MyLoadRow(load: Load, pile: Pile?, chances: Outlook?, is_asking: Bool, on.ask, on.close) {
  live decision = calls.deciding_on(load.without_pile_name())

  action cancel() {
    skip if running

    on.close()
    await Server.loads.cancel(@decision.seen)
  }

  <li>
    <LoadText load={load} names_hauler={false}/>
    <div class="row actions">
      <StageBadge load={load}/>
      if load.stage is :waiting | :accepted {
        <button class="ghost small" aria-label="Cancel {title(load)}" on.click={on.ask()}>
          "Cancel"
        </button>
      }
    </div>
    if chances is some(known) { <small class="hint">{sentence(known)}</small> }
    if is_asking {
      <CancelQuestion load={load} pile={pile} on.confirm={cancel()} on.close={on.close()}/>
    }
  </li>
}
