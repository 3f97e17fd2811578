// Three or more waiting loads that a pile would take together.
import calls
import widgets/toasts
import ../../share/words
import ../../src/decisions
import ../../src/loads { Load }
import ../../src/queue { Group }
import ./bench
import ./calendar
import ./load_text { LoadText }
import ./verdict { Verdict }

pub view GroupCard(group: Group) {
  live decision = calls.deciding_on(group.loads)

  Group { pile, loads } = group
  portions = loads.map(load => load.portion)

  <article class="card stack group">
    <hgroup>
      <h3>"{loads.size} loads for {pile.name}"</h3>
      <p>"{words.weight(portions.sum(it => Int(it.kg)))} · {days(loads)}"</p>
    </hgroup>
    <ul>
      for load in loads { <li><LoadText load={load}/></li> }
    </ul>
    <div class="decide">
      <Verdict
        pile={pile}
        after={pile.held.plus_all(portions)}
        aria-label="Accept the group for {pile.name}"
        on.click={
          await Server.decisions.accept_group(@decision.seen, pile.id)
          toasts.show("All {loads.size} accepted for {pile.name}.", kind: :success)
        }
      />
      <button
        class="ghost"
        aria-label="Adjust the group for {pile.name}"
        on.click={bench.open_with(pile.id, loads)}
      >
        "Adjust"
      </button>
    </div>
  </article>
}

fn days(group: [Load]) -> Text {
  dates = group.map(load => load.day)
  (some(first), some(last)) = (dates.min(), dates.max()) else panic("a group has loads")
  if first == last {
    calendar.name(first)
  } else {
    "{calendar.name(first)} to {calendar.name(last)}"
  }
}
