// The loads that are on their way, which a manager weighs in as they come.
import calls
import icons { Icon }
import widgets/dialog
import ../../share/words
import ../../src/gate
import ../../src/loads { Load }
import ../../src/piles { Pile }
import ./calendar
import ./layout { Shell }
import ./load_text { effect_of_leaving, LoadText, StageBadge, title }
import ./weighing { WeighButton, WeighingDialog }

view GateScreen() at "/gate" in Shell {
  live expected = await Server.gate.expected()
  live all_piles = await Server.piles.list()

  // The id and revision of the load on the scale. Its dialog isn't in its row, which moves to
  // another section at midnight.
  var weighed: (Text, Int)? = none

  <title>"Gate"</title>
  <header>
    <hgroup>
      <h1>"Gate"</h1>
      <p>"Accepted loads that are on their way. Weigh each one in when it comes."</p>
    </hgroup>
  </header>
  if @expected.is_empty() {
    <div class="empty"><Icon name={icons.scale}/><p>"No loads are expected."</p></div>
  }
  <Arrivals
    heading="Overdue"
    due={@expected.filter(it => it.day < calendar.today)}
    all_piles={@all_piles}
    on.weigh={@weighed = (value.id, value.revision)}
  />
  <Arrivals
    heading="Today"
    due={@expected.filter(it => it.day == calendar.today)}
    all_piles={@all_piles}
    on.weigh={@weighed = (value.id, value.revision)}
  />
  <Arrivals
    heading="Later"
    due={@expected.filter(it => it.day > calendar.today)}
    all_piles={@all_piles}
    on.weigh={@weighed = (value.id, value.revision)}
  />
  if @expected.first_where(it => (it.id, it.revision) == @weighed) is some(load)
      and @all_piles.first_where(it => it.id == load.pile_id) is some(pile) {
    <WeighingDialog load={load} pile={pile} on.close={@weighed = none}/>
  }
}

view Arrivals(heading: Str, due: [Load], all_piles: [Pile], on.weigh: Load) {
  if due.is_empty() { return }
  <section>
    <h2>
      "{heading} " <span class="muted">"· {words.weight(due.sum(it => Int(it.portion.kg)))}"</span>
    </h2>
    <ul class="list loads">
      for load in due {
        pile = all_piles.first_where(it => it.id == load.pile_id) else continue
        <ArrivalRow load={load} pile={pile} on.weigh={on.weigh(load)}/>
      }
    </ul>
  </section>
}

view ArrivalRow(load: Load, pile: Pile, on.weigh) {
  live decision = calls.deciding_on(load)

  action put_back() {
    skip if running

    question = "Put {title(load)} back in the queue?"
    if await dialog.confirm(
      question,
      detail: effect_of_leaving(load, pile),
      accept: "Put it back",
    ) {
      await Server.gate.put_back(@decision.seen)
    }
  }

  <li>
    <LoadText load={load}/>
    <div class="row actions">
      <StageBadge load={load}/>
      <WeighButton load={load} on.click={on.weigh()}/>
      <button class="ghost small" aria-label="Put back {title(load)}" on.click={put_back()}>
        "Put back"
      </button>
    </div>
  </li>
}
