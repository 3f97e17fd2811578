// Every change to a load goes through here, so that its pile's totals follow it.
import server/backend { Tx }
import ./access { Found }
import ./history
import ./state { Event, Load, Moved, Pile, Placement, Stage, State }

// The caller has checked that there's room for `placement`.
pub fn move(edit db: State, found: Found, stage: Stage, placement: Placement? = none) {
  if found.load.placement is some(earlier) {
    pile = access.open_pile(db, earlier.pile_id)
    db.piles.put(earlier.pile_id, Pile { ..pile, held: pile.held.minus(earlier.portion) })
  }

  if placement is some(later) {
    pile = access.open_pile(db, later.pile_id)
    db.piles.put(later.pile_id, Pile { ..pile, held: pile.held.plus(later.portion) })
  }

  moved = Load { ..found.load, stage, placement, revision: found.load.revision + 1 }
  db.loads.put(found.id, moved)
}

// Takes a load off its pile, if it's on one, and notes that in the pile's history.
pub fn withdraw(edit db: State, edit tx: Tx, found: Found, stage: Stage, event: Event) {
  move(edit db, found, stage)
  if found.load.placement is some(Placement { pile_id, portion }) {
    history.record(edit db, edit tx, pile_id, event, [Moved { load_id: found.id, portion }])
  }
}
