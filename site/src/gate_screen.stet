// The loads that are on their way, which a manager weighs in as they come.
import icons { Icon }
import ../../share/words
import ../../src/gate
import ../../src/loads { Load }
import ../../src/piles
import ./calendar
import ./layout { Shell }
import ./load_dialogs { PutBackButton, PutBackQuestion, WeighIn }
import ./load_text { LoadText, StageBadge }
import ./weighing { WeighButton }

table Section | heading: Str {
  overdue     | "Overdue"
  today       | "Today"
  later       | "Later"
}

fn section_of(load: Load) -> Section {
  if load.day < calendar.today {
    :overdue
  } else if load.day == calendar.today {
    :today
  } else {
    :later
  }
}

view GateScreen() at "/gate" in Shell {
  live expected = await Server.gate.expected()
  live all_piles = await Server.piles.list()

  // Their dialogs aren't in their rows, which move to another section at midnight.
  var to_weigh: Load? = none
  var to_put_back: Load? = none

  <title>"Gate"</title>
  <header>
    <hgroup>
      <h1>"Gate"</h1>
      <p>"Accepted loads that are on their way. Weigh each one in when it comes."</p>
    </hgroup>
  </header>
  if @expected.is_empty() {
    <div class="empty"><Icon name={icons.scale}/><p>"No loads are expected."</p></div>
  }
  for section in Section.all {
    <Arrivals
      heading={section.heading}
      due={@expected.filter(it => section_of(it) == section)}
      on.weigh={@to_weigh = value}
      on.put_back={@to_put_back = value}
    />
  }
  if @to_weigh is some(load) {
    <WeighIn
      clicked={load}
      expected={@expected}
      all_piles={@all_piles}
      on.close={@to_weigh = none}
    />
  }
  if @to_put_back is some(load) {
    <PutBackQuestion clicked={load} all_piles={@all_piles} on.close={@to_put_back = none}/>
  }
}

view Arrivals(heading: Str, due: [Load], on.weigh: Load, on.put_back: Load) {
  if due.is_empty() { return }
  <section>
    <h2>
      "{heading} " <span class="muted">"· {words.weight(due.sum(it => Int(it.portion.kg)))}"</span>
    </h2>
    <ul class="list loads">
      for load in due {
        <li>
          <LoadText load={load}/>
          <div class="row actions">
            <StageBadge load={load}/>
            <WeighButton load={load} on.click={on.weigh(load)}/>
            <PutBackButton load={load} on.click={on.put_back(load)}/>
          </div>
        </li>
      }
    </ul>
  </section>
}
