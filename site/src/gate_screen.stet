// The loads that are on their way, which a manager weighs in as they come.
import icons { Icon }
import ../../share/words
import ../../src/gate
import ../../src/loads { Load }
import ../../src/piles
import ./calendar
import ./layout { Shell }
import ./leaving { PutBackButton, PutBackQuestion }
import ./load_text { LoadText, StageBadge }
import ./weighing { WeighButton, WeighingDialog }

view GateScreen() at "/gate" in Shell {
  live expected = await Server.gate.expected()
  live all_piles = await Server.piles.list()

  // The id and revision of the load on the scale, and the load that may be put back. Their dialogs
  // aren't in their rows, which move to another section at midnight.
  var weighed: (Text, Int)? = none
  var unwanted: Load? = none

  <title>"Gate"</title>
  <header>
    <hgroup>
      <h1>"Gate"</h1>
      <p>"Accepted loads that are on their way. Weigh each one in when it comes."</p>
    </hgroup>
  </header>
  if @expected.is_empty() {
    <div class="empty"><Icon name={icons.scale}/><p>"No loads are expected."</p></div>
  }
  <Arrivals
    heading="Overdue"
    due={@expected.filter(it => it.day < calendar.today)}
    on.weigh={@weighed = (value.id, value.revision)}
    on.put_back={@unwanted = value}
  />
  <Arrivals
    heading="Today"
    due={@expected.filter(it => it.day == calendar.today)}
    on.weigh={@weighed = (value.id, value.revision)}
    on.put_back={@unwanted = value}
  />
  <Arrivals
    heading="Later"
    due={@expected.filter(it => it.day > calendar.today)}
    on.weigh={@weighed = (value.id, value.revision)}
    on.put_back={@unwanted = value}
  />
  if @expected.first_where(it => (it.id, it.revision) == @weighed) is some(load)
      and @all_piles.first_where(it => it.id == load.pile_id) is some(pile) {
    <WeighingDialog load={load} pile={pile} on.close={@weighed = none}/>
  }
  if @unwanted is some(load) {
    <PutBackQuestion clicked={load} all_piles={@all_piles} on.close={@unwanted = none}/>
  }
}

view Arrivals(heading: Str, due: [Load], on.weigh: Load, on.put_back: Load) {
  if due.is_empty() { return }
  <section>
    <h2>
      "{heading} " <span class="muted">"· {words.weight(due.sum(it => Int(it.portion.kg)))}"</span>
    </h2>
    <ul class="list loads">
      for load in due {
        <li>
          <LoadText load={load}/>
          <div class="row actions">
            <StageBadge load={load}/>
            <WeighButton load={load} on.click={on.weigh(load)}/>
            <PutBackButton load={load} on.click={on.put_back(load)}/>
          </div>
        </li>
      }
    </ul>
  </section>
}
