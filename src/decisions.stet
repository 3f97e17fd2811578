// What a manager decides about a load.
import calls { CallError, Seen }
import server/backend { Staff, Tx, User }
import ../share/mix { Mix, Problem }
import ../share/words
import ./access
import ./history
import ./ledger
import ./loads { Load }
import ./state { Moved, Pile, Placement, State }

pub type Reason = state.Note

// The pile isn't compared with what the manager saw. It's judged as it is at this moment.
export mutation accept(staff: Staff, edit db: State, edit tx: Tx, seen: Seen<Load>, pile_id: Text) {
  found = loads.to_decide(db, User.of_staff(staff), seen, [:waiting])
  portion = loads.portion_of(db, found)
  pile = access.open_pile(db, pile_id)
  check_takes(pile, pile.held.plus(portion))
  ledger.move(edit db, found, :accepted, Placement { pile_id, portion })
  history.record(edit db, edit tx, pile_id, :accepted, [Moved { load_id: found.id, portion }])
}

// Only the mix with both loads in it is judged, since neither has to work alone.
export mutation accept_pair(
  staff: Staff,
  edit db: State,
  edit tx: Tx,
  seen_first: Seen<Load>,
  seen_second: Seen<Load>,
  pile_id: Text,
) {
  first = loads.to_decide(db, User.of_staff(staff), seen_first, [:waiting])
  second = loads.to_decide(db, User.of_staff(staff), seen_second, [:waiting])
  if first.id == second.id { fail calls.invalid("A pair needs two different loads.") }

  (first_portion, second_portion) = (loads.portion_of(db, first), loads.portion_of(db, second))
  pile = access.open_pile(db, pile_id)
  check_takes(pile, pile.held.plus(first_portion).plus(second_portion))
  ledger.move(edit db, first, :accepted, Placement { pile_id, portion: first_portion })
  ledger.move(edit db, second, :accepted, Placement { pile_id, portion: second_portion })
  history.record(edit db, edit tx, pile_id, :accepted, [
    Moved { load_id: first.id, portion: first_portion },
    Moved { load_id: second.id, portion: second_portion },
  ])
}

export mutation decline(staff: Staff, edit db: State, seen: Seen<Load>, reason: Reason) {
  var found = loads.to_decide(db, User.of_staff(staff), seen, [:waiting])
  found.load.reason = reason
  ledger.move(edit db, found, :declined)
}

// `State.rules` would hold if every load were refused, so this claims that a workable one isn't.
fn check_takes(pile: Pile, after: Mix) {
  claim succeeds == mix.is_workable(pile.limits, after.kg, after.water)

  if after.problem(pile.limits) is some(problem) { fail refusal(pile, after, problem) }
}

fn refusal(pile: Pile, after: Mix, problem: Problem) -> CallError {
  Pile { name, limits, held, .. } = pile
  if problem is :no_room {
    (room, needed) = (words.weight(limits.capacity - held.kg), words.weight(after.kg - held.kg))
    return calls.invalid("{name} has room for {room} more, and this needs {needed}.")
  }

  (moisture, range) = (words.moisture(after, limits), words.range(limits))
  calls.invalid("{name} would be {problem.words}, at {moisture}. It has to stay at {range}.")
}
