// The first screen, which shows everyone how each pile stands.
import icons { Icon }
import locale
import ../../share/words
import ../../src/account
import ../../src/materials { Material }
import ../../src/outlook
import ../../src/piles { Pile }
import ../../src/recovery
import ./gauges { PileBadge, PileReading }
import ./layout { Shell }
import ./outlook_views { UnmatchedLoads }
import ./pile_forms { NewPile }
import ./pile_warnings { FlagWarnings, MarkWarnings }
import ./standing
import ./wanted_views { WantedList }

view YardScreen() at "/" in Shell {
  live all_piles = await Server.piles.list()
  live forecasts = await Server.recovery.forecasts()
  live listed = await Server.materials.list()
  live unmatched = await Server.outlook.unmatched()
  live is_manager = await Server.account.is_manager()
  live open = @all_piles.filter(pile => pile.is_open)
  live closed = @all_piles.filter(pile => not pile.is_open).reversed()
  var is_opening = false

  <title>"The yard"</title>
  <header>
    <hgroup>
      <h1>"The yard"</h1>
      <p>"Each pile's moisture and weight, counting the loads that are on their way."</p>
    </hgroup>
    if @is_manager {
      <button class="primary" on.click={@is_opening = true}>
        <Icon name={icons.plus}/>"Open a pile"
      </button>
    } else {
      <a class="button primary" href="/loads"><Icon name={icons.plus}/>"Offer a load"</a>
    }
  </header>
  if @is_manager and @listed.is_empty() {
    <p class="alert">
      <span>
        "Haulers can't offer anything yet. " <a href="/materials">"List your materials."</a>
      </span>
    </p>
  }
  <FlagWarnings open={@open} materials={@listed}/>
  <MarkWarnings open={@open} forecasts={@forecasts} is_manager={@is_manager}/>
  if @open.is_empty() {
    <div class="empty"><Icon name={icons.shovel}/><p>"No piles are open."</p></div>
  }
  <div class="cards">
    for pile in @open { <PileCard pile={pile} materials={@listed}/> }
  </div>
  if not @unmatched.is_empty() { <UnmatchedLoads unmatched={@unmatched}/> }
  if not @closed.is_empty() { <ClosedPiles closed={@closed}/> }
  if @is_opening { <NewPile on.close={@is_opening = false}/> }
}

view PileCard(pile: Pile, materials: [Material]) {
  <article class="card stack pile" class.flagged={standing.is_flagged(pile)}>
    <div class="row spread">
      <h2><a href="/piles/{pile.id}">{pile.name}</a></h2>
      <PileBadge pile={pile}/>
    </div>
    <PileReading pile={pile}/>
    <WantedList pile={pile} materials={materials}/>
  </article>
}

view ClosedPiles(closed: [Pile]) {
  <details>
    <summary>{closed.size.with_noun("closed pile", "closed piles")}</summary>
    <ul class="list">
      for pile in closed {
        <li>
          <div>
            <a href="/piles/{pile.id}">{pile.name}</a>
            <small>
              "{words.weight(pile.held.kg)} · opened {locale.moment_date(pile.opened_at)}"
            </small>
          </div>
          <PileBadge pile={pile}/>
        </li>
      }
    </ul>
  </details>
}
