// Where a manager tries any waiting loads on a pile, before accepting them.
import calls { Seen }
import router
import widgets/toasts
import ../../share/mix { largest_group, Mix }
import ../../share/words
import ../../src/decisions
import ../../src/loads { Load }
import ../../src/piles { Pile }
import ../../src/queue
import ./gauges { MoistureGauge }
import ./load_text { LoadText, title }

// By a pile's id, the loads that its next bench starts with, as the screen before showed them.
var handed_over = Map<Text, List<Load>>()

pub fn open_with(pile_id: Str, group: [Load]) {
  @handed_over[pile_id] = group
  router.push("/piles/{pile_id}")
}

pub view Bench(pile: Pile) {
  live waiting = Server.queue.waiting()

  // These are the loads as they were when ticked. If one has changed since, all are unticked, so
  // that the rest aren't accepted without it by surprise.
  var chosen: List<Load> = @handed_over.get(pile.id) else []
  live is_outdated = @waiting is some(queue) and not @chosen.all(load => queue.has(load))
  live ticked = @chosen.filter(_ => not @is_outdated)
  live after = pile.held.plus_all(@ticked.map(load => load.portion))
  live is_full = @ticked.size == largest_group

  task hand_over_once { @handed_over.clear() }

  action accept() {
    skip if running

    match @ticked {
      [] => return
      // allow(unchecked-edit): A refresh that changes a load unticks it.
      [one] => await Server.decisions.accept(Seen.of(one), pile.id)
      // allow(unchecked-edit): The same goes for two.
      [one, other] => await Server.decisions.accept_pair(Seen.of(one), Seen.of(other), pile.id)
      // allow(unchecked-edit): And for a group.
      else => await Server.decisions.accept_group(Seen.of(@ticked), pile.id)
    }

    @chosen = []
    toasts.show("Accepted for {pile.name}.", kind: :success)
  }

  <div class="card stack wide bench">
    <hgroup>
      <h2>"Try a mix"</h2>
      <p>"Tick up to {largest_group} waiting loads, and see where the pile would end up."</p>
    </hgroup>
    if @waiting?.size == 0 { <p class="empty">"Nothing is waiting."</p> }
    <ul class="list loads">
      for load in @waiting else [] {
        is_ticked = @ticked.any(it => it.id == load.id)
        <li>
          <input
            type="checkbox"
            aria-label="Try {title(load)}"
            checked={is_ticked}
            disabled={not is_ticked and @is_full}
            on.change={
              @chosen = @ticked.filter(it => it.id != load.id)
              if checked { @chosen.push(load) }
            }
          />
          <LoadText load={load}/>
          if not is_ticked and not @is_full {
            <Outcome pile={pile} after={@after.plus(load.portion)}/>
          }
        </li>
      }
    </ul>
    if @is_outdated and not accept.running {
      <p class="alert warning" role="status">
        "A load that you ticked has changed, or has left the queue. Choose again."
      </p>
    }
    if not @ticked.is_empty() {
      <div class="stack trial">
        <div class="row spread">
          <strong>{@ticked.map(title).join(" + ")}</strong><Outcome pile={pile} after={@after}/>
        </div>
        <MoistureGauge held={@after} limits={pile.limits}/>
        <div class="row">
          <button
            class="primary"
            disabled={@after.problem(pile.limits) is not none}
            on.click={accept()}
          >
            match @ticked.size {
              1 => "Accept it"
              2 => "Accept both"
              else => "Accept all {@ticked.size}"
            }
          </button>
          <button class="ghost" on.click={@chosen = []}>"Start over"</button>
        </div>
      </div>
    }
  </div>
}

view Outcome(pile: Pile, after: Mix) {
  moisture = words.moisture(after, pile.limits)

  match after.problem(pile.limits) {
    none => <span class="badge success">"{moisture}, in range"</span>
    some(:no_room) => <span class="badge">"No room"</span>
    some(problem) => <span class="badge">"{moisture}, {problem.words}"</span>
  }
}
