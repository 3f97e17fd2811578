// The piles. Everyone sees how they stand, and managers open, change and close them.
import calls { Edit, Seen }
import server/backend { Staff, Tx, User }
import ../share/mix { Limits, Mix }
import ../share/words
import ./access
import ./history
import ./naming
import ./state { Name, State }

pub data Settings { name: Name, limits: Limits }

// `revision` goes up with each change, so that a late Close can't undo a newer Reopen.
pub data Pile {
  key id: Text,
  revision: Int,
  name: Name,
  limits: Limits,
  held: Mix,
  ground: Mix,  // the part of `held` that has been delivered
  is_open: Bool,
  opened_at: Moment,
}

fn shown(db: State, id: Str, saved: state.Pile) -> Pile {
  state.Pile { name, limits, held, is_open, opened_at } = saved
  revision = db.history.count_under(id)  // `State.rules` has each change add a line.
  Pile { id, revision, name, limits, held, ground: on_ground(db, id), is_open, opened_at }
}

// The store builds its indexes as it starts, so these totals cover loads from any release.
fn on_ground(db: State, id: Str) -> Mix {
  Mix {
    kg: db.loads.sum_by(it => it.delivered_kg, id),
    water: db.loads.sum_by(it => it.delivered_water, id),
  }
}

// Gives the oldest first.
pub fn open_piles(db: State) -> List<Pile> {
  db.piles.all().map(row => shown(db, row.key(), row.value())).filter(pile => pile.is_open)
}

export query list(_: User, db: State) -> List<Pile> {
  db.piles.all().map(row => shown(db, row.key(), row.value()))
}

export query one(_: User, db: State, id: Text) -> Pile { shown(db, id, access.pile(db, id)) }

export mutation open(_: Staff, edit db: State, edit tx: Tx, settings: Settings) -> Text {
  id = tx.new_id()
  check_new_name(db, id, settings.name)
  db.piles.insert(id, state.Pile {
    name: settings.name,
    limits: settings.limits,
    opened_at: tx.now,
  })

  history.record(edit db, edit tx, id, :opened)
  id
}

// A new range may leave out what the pile holds already. That's allowed, and it's then flagged.
export mutation update(
  _: Staff,
  edit db: State,
  edit tx: Tx,
  id: Text,
  change: Edit<Settings>,
) -> Settings {
  pile = access.open_pile(db, id)
  settings = change.over(Settings { name: pile.name, limits: pile.limits })
  if settings.limits.capacity < pile.held.kg {
    fail calls.invalid("It already holds {words.weight(pile.held.kg)}.", field: "limits.capacity")
  }

  if settings.name != pile.name { check_new_name(db, id, settings.name) }
  db.piles.put(id, state.Pile { ..pile, name: settings.name, limits: settings.limits })
  if (settings.name, settings.limits) != (pile.name, pile.limits) {
    history.record(edit db, edit tx, id, :changed)
  }

  settings
}

export mutation set_open(_: Staff, edit db: State, edit tx: Tx, seen: Seen<Pile>, is_open: Bool) {
  id = seen.value.id
  pile = access.pile(db, id)
  seen.check_unchanged(shown(db, id, pile))
  if is_open == pile.is_open { return }

  expected = db.loads.count_by(it => it.expected_at, id)
  if not is_open and expected > 0 {
    fail calls.invalid(
      "{pile.name} still expects {expected.with_noun("load", "loads")}. Settle that at the gate first."
    )
  }

  if is_open { check_new_name(db, id, pile.name) }
  db.piles.put(id, state.Pile { ..pile, is_open })
  history.record(edit db, edit tx, id, if is_open { :reopened } else { :closed })
}

fn check_new_name(db: State, id: Str, name: Str) {
  naming.check_readable(name)
  if db.piles.all_with_key(it => it.open_name, naming.key(name)).keys().any(other => other != id) {
    fail calls.invalid("There's already an open pile called {name}.", field: "name")
  }
}
