// Where a manager answers the waiting loads.
import icons { Icon }
import ../../src/materials
import ../../src/outlook
import ../../src/piles
import ../../src/queue
import ./gauges { PileTile }
import ./group_card { GroupCard }
import ./layout { Shell }
import ./pair_card { PairCard }
import ./pile_warnings { FlagWarnings }
import ./waiting_row { WaitingRow }

view QueueScreen() at "/queue" in Shell {
  live waiting = await Server.queue.waiting()
  live pairs = await Server.queue.pairs()
  live groups = await Server.queue.groups()
  live outlooks = await Server.outlook.of_waiting()
  live all_piles = await Server.piles.list()
  live listed = await Server.materials.list()
  live open = @all_piles.filter(pile => pile.is_open)

  <title>"Queue"</title>
  <header>
    <hgroup>
      <h1>"Queue"</h1>
      <p>"Which pile can take each load, and the moisture that it would end up at."</p>
    </hgroup>
  </header>
  if @open.is_empty() {
    <p class="alert warning">
      <span>"No piles are open. " <a href="/">"Open one in the yard."</a></span>
    </p>
  }
  <FlagWarnings open={@open} materials={@listed}/>
  <div class="tiles">
    for pile in @open { <PileTile pile={pile}/> }
  </div>
  if not @groups.is_empty() {
    <section>
      <hgroup>
        <h2>"Suggested groups"</h2>
        <p>
          "Loads that a pile would take all together. To choose your own, try a mix on its page."
        </p>
      </hgroup>
      <div class="stack">
        for group in @groups key group.pile.id { <GroupCard group={group}/> }
      </div>
    </section>
  }
  if not @pairs.is_empty() {
    <section>
      <hgroup>
        <h2>"Pairs that work only together"</h2>
        <p>"Either load alone would leave the pile out of range."</p>
      </hgroup>
      <div class="cards pairs">
        for pair in @pairs key "{pair.first.id} {pair.second.id}" { <PairCard pair={pair}/> }
      </div>
    </section>
  }
  <section>
    <h2>"Waiting loads"</h2>
    if @waiting.is_empty() {
      <div class="empty"><Icon name={icons.inbox}/><p>"Nothing is waiting."</p></div>
    }
    <ul class="list loads waiting">
      for load in @waiting {
        <WaitingRow load={load} chances={@outlooks.get(load.id)} open={@open}/>
      }
    </ul>
  </section>
}
