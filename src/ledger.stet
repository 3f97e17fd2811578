// Every change to a load goes through here, so that its pile's totals follow it.
import ./access { Found }
import ./state { Load, Pile, Placement, Stage, State }

// The caller has checked that there's room for `placement`.
pub fn move(edit db: State, found: Found, stage: Stage, placement: Placement? = none) {
  if found.load.placement is some(earlier) {
    pile = access.open_pile(db, earlier.pile_id)
    db.piles.put(earlier.pile_id, Pile { ..pile, held: pile.held.minus(earlier.portion) })
  }

  if placement is some(later) {
    pile = access.open_pile(db, later.pile_id)
    db.piles.put(later.pile_id, Pile { ..pile, held: pile.held.plus(later.portion) })
  }

  moved = Load { ..found.load, stage, placement, revision: found.load.revision + 1 }
  db.loads.put(found.id, moved)
}
