// Where a manager tries any waiting load on a pile, or any two, before accepting them.
import calls { Seen }
import widgets/toasts
import ../../share/mix { Mix }
import ../../share/words
import ../../src/decisions
import ../../src/loads { Load }
import ../../src/piles { Pile }
import ../../src/queue
import ./gauges { MoistureGauge }
import ./load_text { LoadText, title }

pub view Bench(pile: Pile) {
  live waiting = Server.queue.waiting()

  // These are the loads as they were when ticked. If one has changed since, both are unticked, so
  // that the other isn't accepted alone by surprise.
  var chosen: List<Load> = []
  live is_outdated = @waiting is some(queue) and not @chosen.all(load => queue.has(load))
  live ticked = @chosen.filter(_ => not @is_outdated)
  live after = mixed(pile.held, @ticked)

  action accept() {
    skip if running

    match @ticked {
      // allow(unchecked-edit): A refresh that changes a load unticks it.
      [one] => await Server.decisions.accept(Seen.of(one), pile.id)
      // allow(unchecked-edit): The same goes for two.
      [one, other] => await Server.decisions.accept_pair(Seen.of(one), Seen.of(other), pile.id)
      else => return
    }

    @chosen = []
    toasts.show("Accepted for {pile.name}.", kind: :success)
  }

  <div class="card stack wide bench">
    <hgroup>
      <h2>"Try a mix"</h2>
      <p>"Tick one waiting load or two, and see where the pile would end up."</p>
    </hgroup>
    if @waiting?.size == 0 { <p class="empty">"Nothing is waiting."</p> }
    <ul class="list loads">
      for load in @waiting else [] {
        is_ticked = @ticked.any(it => it.id == load.id)
        <li>
          <input
            type="checkbox"
            aria-label="Try {title(load)}"
            checked={is_ticked}
            disabled={not is_ticked and @ticked.size == 2}
            on.change={
              @chosen = @ticked.filter(it => it.id != load.id)
              if checked { @chosen.push(load) }
            }
          />
          <LoadText load={load}/>
          if not is_ticked and @ticked.size < 2 {
            <Outcome pile={pile} after={@after.plus(load.portion)}/>
          }
        </li>
      }
    </ul>
    if @is_outdated and not accept.running {
      <p class="alert warning" role="status">
        "A load that you ticked has changed, or has left the queue. Choose again."
      </p>
    }
    if not @ticked.is_empty() {
      <div class="stack trial">
        <div class="row spread">
          <strong>{@ticked.map(title).join(" + ")}</strong><Outcome pile={pile} after={@after}/>
        </div>
        <MoistureGauge held={@after} limits={pile.limits}/>
        <div class="row">
          <button
            class="primary"
            disabled={@after.problem(pile.limits) is not none}
            on.click={accept()}
          >
            if @ticked.size == 1 { "Accept it" } else { "Accept both" }
          </button>
          <button class="ghost" on.click={@chosen = []}>"Start over"</button>
        </div>
      </div>
    }
  </div>
}

fn mixed(held: Mix, added: [Load]) -> Mix {
  var after = held
  for load in added { after = after.plus(load.portion) }
  after
}

view Outcome(pile: Pile, after: Mix) {
  moisture = words.moisture(after, pile.limits)

  match after.problem(pile.limits) {
    none => <span class="badge success">"{moisture}, in range"</span>
    some(:no_room) => <span class="badge">"No room"</span>
    some(problem) => <span class="badge">"{moisture}, {problem.words}"</span>
  }
}
