// What becomes of an accepted load: it arrives and is weighed, or it goes back in the queue.
import calls { Seen }
import server/backend { Staff, Tx, User }
import ../share/mix { Portion }
import ../share/words
import ./access
import ./history
import ./ledger
import ./loads { Load }
import ./state { Event, Moved, Placement, State }

// The loads that are on their way, soonest first.
export query expected(staff: Staff, db: State) -> List<Load> {
  accepted = access.loads_at(db, User.of_staff(staff), :accepted)
  accepted.map(found => loads.shown(db, found)).sorted_by(load => load.day)
}

// Lets a dialog follow its load, whichever page of the book that's on.
export query one(staff: Staff, db: State, id: Text) -> Load {
  loads.shown(db, access.load(db, User.of_staff(staff), id))
}

// Records what really came, or corrects that record. If it unbalances the pile, that's flagged.
export mutation weigh_in(
  staff: Staff,
  edit db: State,
  edit tx: Tx,
  seen: Seen<Load>,
  portion: Portion,
) {
  // The scale's figures are saved whatever they do to the moisture, so long as there's room.
  claim succeeds
    == (loads.is_current(old db, User.of_staff(staff), seen.value, [:accepted, :delivered])
      and has_room(old db, seen.value.id, portion.kg))
  claim if succeeds {
    db.loads.row(seen.value.id) is some(saved)
      and saved.stage is :delivered
      and saved.placement?.portion == portion
  }

  claim if succeeds { db.loads.differs_only_at(old db.loads, seen.value.id) }

  found = loads.to_decide(db, User.of_staff(staff), seen, [:accepted, :delivered])
  earlier = found.load.placement else panic("a load at those stages has a pile")
  pile = access.open_pile(db, earlier.pile_id)
  room = pile.limits.capacity - pile.held.minus(earlier.portion).kg
  if portion.kg > room {
    fail calls.invalid("{pile.name} has room for only {words.weight(room)} of it.", field: "kg")
  }

  ledger.move(edit db, found, :delivered, Placement { ..earlier, portion })
  event = if found.load.stage is :delivered { Event.corrected } else { Event.weighed }
  history.record(edit db, edit tx, earlier.pile_id, event, [Moved { load_id: found.id, portion }])
}

// The load's pile is open, and would be within its capacity if the load weighed `kg`.
spec fn has_room(db: State, load_id: Str, kg: Int) -> Bool {
  place = db.loads.row(load_id)?.placement else return false
  pile = db.piles.row(place.pile_id) else return false
  pile.is_open and pile.held.kg - place.portion.kg + kg <= pile.limits.capacity
}

// For a load that didn't come, or was accepted or weighed in by mistake. This too may unbalance its
// pile.
export mutation put_back(staff: Staff, edit db: State, edit tx: Tx, seen: Seen<Load>) {
  spec user = User.of_staff(staff)
  claim if (old db).strands_no_load() {
    succeeds
      == (loads.is_current_but_for_pile_name(old db, user, seen.value, [:accepted])
        or (loads.is_current_but_for_pile_name(old db, user, seen.value, [:delivered])
          and is_on_open_pile(old db, seen.value.id)))
  }

  claim if succeeds { db.loads.row(seen.value.id)?.stage == :waiting }
  claim if succeeds { db.loads.differs_only_at(old db.loads, seen.value.id) }

  found = loads.to_withdraw(db, User.of_staff(staff), seen, [:accepted, :delivered])
  ledger.withdraw(edit db, edit tx, found, stage: :waiting, event: :put_back)
}

spec fn is_on_open_pile(db: State, load_id: Str) -> Bool {
  place = db.loads.row(load_id)?.placement else return false
  db.piles.row(place.pile_id)?.is_open == true
}
