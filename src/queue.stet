// The loads that are waiting for a manager's answer.
import server/backend { Staff, User }
import ../share/mix { is_workable }
import ./access
import ./grouping
import ./loads { Load }
import ./pairing
import ./piles { Pile }
import ./state { State }

// Gives the one that has waited longest first.
fn in_queue(db: State, staff: Staff) -> List<Load> {
  access.loads_at(db, User.of_staff(staff), :waiting).map(found => loads.shown(db, found))
}

export query waiting(staff: Staff, db: State) -> List<Load> { in_queue(db, staff) }

// Each of `piles` would take both loads, and neither alone.
pub data Pair { first: Load, second: Load, piles: List<Pile> }

export query pairs(staff: Staff, db: State) -> List<Pair> {
  (queue, open) = (in_queue(db, staff), piles.open_piles(db))
  pairing.find(open, queue.map(load => load.portion)).map(((i, j)) => Pair {
    first: queue[i],
    second: queue[j],
    piles: open.filter(pile => pairing.only_together(pile, queue[i].portion, queue[j].portion)),
  })
}

// `pile` would take all of `loads`, which are in queue order.
pub data Group { pile: Pile, loads: List<Load> }

// Gives at most one for each open pile, oldest pile first.
export query groups(staff: Staff, db: State) -> List<Group> {
  queue = in_queue(db, staff)
  piles.open_piles(db).filter_map(pile => group_for(pile, queue))
}

fn group_for(pile: Pile, queue: [Load]) -> Group? {
  // A manager is never shown a group that doesn't fit its pile, or that has a load twice.
  claim if pile.is_open and queue.all_distinct(it => it.id) and result is some(group) {
    is_sound(group)
  }

  portions = queue.map(load => load.portion)
  places = try grouping.suggest(pile, portions)
  Group { pile, loads: places.map(place => queue[place]) }
}

spec fn is_sound(group: Group) -> Bool {
  Pile { limits, held, is_open, .. } = group.pile
  kg = group.loads.sum(it => Int(it.portion.kg))
  water = group.loads.sum(it => it.portion.kg * it.portion.water)
  is_open
    and 3 <= group.loads.size <= 30
    and group.loads.all_distinct(it => it.id)
    and is_workable(limits, held.kg + kg, held.water + water)
}

// For the badge in the top bar.
export query size(_: Staff, db: State) -> Int {
  db.loads.count_by(it => it.stage, state.Stage.waiting.name)
}
