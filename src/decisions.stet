// What a manager decides about a load.
import calls { CallError, Seen }
import server/backend { Staff, Tx, User }
import ../share/mix { largest_group, Mix, Portion, Problem, smallest_group }
import ../share/words
import ./access
import ./history
import ./ledger
import ./loads { Load }
import ./state { Moved, Pile, Placement, State }

pub type Reason = state.Note

// ## Accepting
// The three requests differ only in how many loads they name, and `accept_together` does the rest.
// Each has claims of its own, since `State.rules` would hold if every load were refused, or sent to
// some other pile that fits.

export mutation accept(staff: Staff, edit db: State, edit tx: Tx, seen: Seen<Load>, pile_id: Text) {
  claim succeeds
    == (loads.is_current(old db, User.of_staff(staff), seen.value, [:waiting])
      and would_take(old db, pile_id, [seen.value.portion]))
  claim if succeeds { is_accepted(db, seen.value, pile_id) }
  claim if succeeds { db.loads.differs_only_at(old db.loads, seen.value.id) }

  accept_together(edit db, edit tx, User.of_staff(staff), [seen.value], pile_id)
}

export mutation accept_pair(
  staff: Staff,
  edit db: State,
  edit tx: Tx,
  seen_first: Seen<Load>,
  seen_second: Seen<Load>,
  pile_id: Text,
) {
  spec one = seen_first.value
  spec other = seen_second.value
  claim succeeds
    == (one.id != other.id
      and loads.is_current(old db, User.of_staff(staff), one, [:waiting])
      and loads.is_current(old db, User.of_staff(staff), other, [:waiting])
      and would_take(old db, pile_id, [one.portion, other.portion]))
  claim if succeeds {
    is_accepted(db, one, pile_id) and is_accepted(db, other, pile_id)
  }

  claim if succeeds {
    every id: Text {
      id == one.id or id == other.id or db.loads.row(id) == (old db).loads.row(id)
    }
  }

  (user, pair) = (User.of_staff(staff), [seen_first.value, seen_second.value])
  check_is_pair(db, user, pair)
  accept_together(edit db, edit tx, user, pair, pile_id)
}

fn check_is_pair(db: State, user: User, pair: [Load]) {
  require pair.size == 2
  claim succeeds == are_different(pair)

  if pair[0].id != pair[1].id { return }

  // Unlike a group, a pair is told first if its load has gone or changed.
  check_as_shown(db, user, pair)
  fail calls.invalid("A pair needs two different loads.")
}

export mutation accept_group(
  staff: Staff,
  edit db: State,
  edit tx: Tx,
  seen: Seen<List<Load>>,
  pile_id: Text,
) {
  spec shown = seen.value
  claim succeeds
    == (3 <= shown.size <= 30
      and are_different(shown)
      and every load in shown {
        loads.is_current(old db, User.of_staff(staff), load, [:waiting])
      }
      and would_take(old db, pile_id, shown.map(load => load.portion)))
  claim if succeeds {
    every load in shown { is_accepted(db, load, pile_id) }
  }

  claim if succeeds {
    every id: Text {
      shown.any(load => load.id == id) or db.loads.row(id) == (old db).loads.row(id)
    }
  }

  if not is_group(seen.value) {
    fail calls.invalid("A group needs {smallest_group} to {largest_group} different loads.")
  }

  accept_together(edit db, edit tx, User.of_staff(staff), seen.value, pile_id)
}

fn is_group(group: [Load]) -> Bool {
  claim result == (3 <= group.size <= 30 and are_different(group))

  smallest_group <= group.size <= largest_group
    and group.all(load => group.count(other => other.id == load.id) == 1)
}

// Only the mix with all of the loads in it is judged, since none has to work alone. The pile isn't
// compared with what the manager saw, and is judged as it is at this moment.
fn accept_together(edit db: State, edit tx: Tx, user: User, group: [Load], pile_id: Str) {
  proved require not group.is_empty() and are_different(group)
  claim succeeds
    == (every load in group { loads.is_current(old db, user, load, [:waiting]) }
      and would_take(old db, pile_id, group.map(load => load.portion)))
  claim if succeeds {
    every load in group { is_accepted(db, load, pile_id) }
  }

  claim if succeeds {
    every id: Text {
      group.any(load => load.id == id) or db.loads.row(id) == (old db).loads.row(id)
    }
  }

  // `differs_only_at`, in the claims of `accept`, also asks that it's still the same table.
  claim if succeeds { db.loads.has_same_origin((old db).loads) }

  // After this, the figures that were shown are the saved ones, so either would do.
  check_as_shown(db, user, group)
  pile = access.open_pile(db, pile_id)
  after = pile.held.plus_all(group.map(load => load.portion))
  check_takes(pile, after)
  place_all(edit db, user, group, pile_id)

  // `State.rules` needs to know that the pile ends at the mix that was judged.
  prove db.piles.row(pile_id) == Pile { ..pile, held: after }
  moved = group.map(load => Moved { load_id: load.id, portion: load.portion })
  prove every one in moved { moved.count(other => other.load_id == one.load_id) == 1 }
  history.record(edit db, edit tx, pile_id, :accepted, moved)
}

fn check_as_shown(db: State, user: User, group: [Load]) {
  claim succeeds == every load in group { loads.is_current(db, user, load, [:waiting]) }

  for at, load in group {
    invariant every earlier in group[..at] { loads.is_current(db, user, earlier, [:waiting]) }

    _ = loads.to_decide(db, user, Seen.of(load), [:waiting])
  }
}

fn check_takes(pile: Pile, after: Mix) {
  claim succeeds == mix.is_workable(pile.limits, after.kg, after.water)

  if after.problem(pile.limits) is some(problem) { fail refusal(pile, after, problem) }
}

fn refusal(pile: Pile, after: Mix, problem: Problem) -> CallError {
  Pile { name, limits, held, .. } = pile
  if problem is :no_room {
    (room, needed) = (words.weight(limits.capacity - held.kg), words.weight(after.kg - held.kg))
    return calls.invalid("{name} has room for {room} more, and this needs {needed}.")
  }

  (moisture, range) = (words.moisture(after, limits), words.range(limits))
  calls.invalid("{name} would be {problem.words}, at {moisture}. It has to stay at {range}.")
}

// The caller has checked the loads, and that the pile takes them. This loop is kept apart from the
// one that checks them, since the proof judges every load against the data before any has moved.
fn place_all(edit db: State, user: User, group: [Load], pile_id: Str) {
  proved require are_different(group)
  proved require every load in group { is_waiting(db, load) }
  claim if (old db).piles.row(pile_id)?.is_open == true and may_see(old db, user, group) {
    succeeds
  }

  claim if succeeds { has_gained(old db, db, pile_id, group) }
  claim if succeeds { db.piles.differs_only_at((old db).piles, pile_id) }
  claim if succeeds {
    every load in group { is_accepted(db, load, pile_id) }
  }

  claim if succeeds {
    every id: Text {
      db.loads.row(id) == (old db).loads.row(id) or is_placed_as_offered(db, id, pile_id)
    }
  }

  for at, load in group {
    invariant db.piles.differs_only_at((old db).piles, pile_id)
    invariant has_gained(old db, db, pile_id, group[..at])
    invariant every i in 0..at { is_accepted(db, group[i], pile_id) }
    invariant every i in at..group.size {
      db.loads.row(group[i].id) == (old db).loads.row(group[i].id)
    }

    invariant every id: Text {
      db.loads.row(id) == (old db).loads.row(id) or is_placed_as_offered(db, id, pile_id)
    }

    found = access.load(db, user, load.id)
    ledger.move(edit db, found, :accepted, Placement { pile_id, portion: load.portion })
  }
}

// ## What those claims mean

spec fn is_waiting(db: State, load: Load) -> Bool {
  db.loads.row(load.id) is some(saved)
    and saved.stage is :waiting
    and db.is_as_offered(saved, load.portion)
}

spec fn may_see(db: State, user: User, group: [Load]) -> Bool {
  every load in group {
    access.is_manager(user) or db.loads.row(load.id)?.offer.owner == user.id
  }
}

// The pile holds these loads as well as what it did, and is otherwise as it was.
spec fn has_gained(before: State, after: State, pile_id: Str, added: [Load]) -> Bool {
  was = before.piles.row(pile_id) else return after.piles.row(pile_id) is none and added.is_empty()
  now = after.piles.row(pile_id) else return false
  now == Pile { ..was, held: now.held }
    and now.held.kg == was.held.kg + added.sum(it => Int(it.portion.kg))
    and now.held.water == was.held.water + added.sum(it => it.portion.kg * it.portion.water)
}

spec fn are_different(group: [Load]) -> Bool {
  every j in 0..group.size {
    every i in 0..j { group[i].id != group[j].id }
  }
}

spec fn is_placed_as_offered(db: State, id: Str, pile_id: Str) -> Bool {
  db.loads.row(id) is some(load)
    and load.placement is some(place)
    and place.pile_id == pile_id
    and db.is_as_offered(load, place.portion)
}

spec fn would_take(db: State, pile_id: Str, portions: [Portion]) -> Bool {
  Pile { limits, held, is_open, .. } = db.piles.row(pile_id) else return false
  (kg, water) = (portions.sum(it => Int(it.kg)), portions.sum(it => it.kg * it.water))
  is_open and mix.is_workable(limits, held.kg + kg, held.water + water)
}

spec fn is_accepted(db: State, load: Load, pile_id: Str) -> Bool {
  db.loads.row(load.id) is some(saved)
    and saved.stage is :accepted
    and saved.placement == Placement { pile_id, portion: load.portion }
}

// ## Declining

export mutation decline(staff: Staff, edit db: State, seen: Seen<Load>, reason: Reason) {
  claim succeeds == loads.is_current(old db, User.of_staff(staff), seen.value, [:waiting])
  claim if succeeds {
    db.loads.row(seen.value.id) is some(saved)
      and saved.stage is :declined
      and saved.reason == reason
  }

  claim if succeeds { db.loads.differs_only_at(old db.loads, seen.value.id) }

  var found = loads.to_decide(db, User.of_staff(staff), seen, [:waiting])
  found.load.reason = reason
  ledger.move(edit db, found, :declined)
}
