// One pile, with the controls that a manager has for it.
import calls
import locale
import ../../src/account
import ../../src/materials
import ../../src/piles { Pile }
import ../../src/recovery
import ./bench { Bench }
import ./gauges { PileBadge, PileReading }
import ./history_views { History }
import ./layout { Shell }
import ./pile_forms { PileEditor }
import ./pile_warnings { forecast_text }
import ./standing
import ./wanted_views { WantedList }

view PileScreen(id: Text) at "/piles/{id}" in Shell {
  live pile = await Server.piles.one(id)
  live forecasts = await Server.recovery.forecasts()
  live listed = await Server.materials.list()
  live is_manager = await Server.account.is_manager()

  <title>{@pile.name}</title>
  <header>
    <hgroup>
      <h1>{@pile.name}</h1>
      <p>"Opened {locale.moment_date(@pile.opened_at)}"</p>
    </hgroup>
    if @is_manager { <PileButtons pile={@pile}/> }
  </header>
  <div class="columns">
    <div class="card stack pile" class.flagged={standing.is_flagged(@pile)}>
      <div class="row"><PileBadge pile={@pile}/></div>
      <PileReading pile={@pile}/>
      if @forecasts.get(id) is some(forecast) { <p class="forecast">{forecast_text(forecast)}</p> }
      if @pile.is_open { <WantedList pile={@pile} materials={@listed}/> }
    </div>
    if @is_manager and @pile.is_open { <Bench key={@pile.id} pile={@pile}/> }
  </div>
  if @is_manager { <History pile_id={id}/> }
}

view PileButtons(pile: Pile) {
  live decision = calls.deciding_on(pile)
  var is_editing = false

  if pile.is_open {
    <button on.click={@is_editing = true}>"Settings"</button>
    <button on.click={await Server.piles.set_open(@decision.seen, false)}>"Close the pile"</button>
  } else {
    <button on.click={await Server.piles.set_open(@decision.seen, true)}>"Reopen"</button>
  }
  if @is_editing { <PileEditor pile={pile} on.close={@is_editing = false}/> }
}
