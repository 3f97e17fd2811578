// The loads that are waiting for a manager's answer.
import server/backend { Staff, User }
import ./access
import ./loads { Load }
import ./state { State }

// Gives the one that has waited longest first.
export query waiting(staff: Staff, db: State) -> List<Load> {
  access.loads_at(db, User.of_staff(staff), :waiting).map(found => loads.shown(db, found))
}

// For the badge in the top bar.
export query size(_: Staff, db: State) -> Int {
  db.loads.count_by(it => it.stage, state.Stage.waiting.name)
}
