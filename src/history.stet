// What has happened to each pile, so that a manager can see how it came to be flagged.
import fields
import server/backend { Staff, Tx, User }
import ../share/mix { Limits, Mix }
import ../share/words
import ./access
import ./account
import ./loads
import ./state { Event, Moved, State }

// Call this after the change, since it notes how the pile then stands.
pub fn record(edit db: State, edit tx: Tx, pile_id: Str, event: Event, moved: [Moved] = []) {
  state.Pile { held, limits, .. } = access.pile(db, pile_id)
  entry = state.Entry { at: tx.now, user_id: tx.user_id, event, moved, held, limits }
  db.history.insert((pile_id, tx.new_id()), entry)
}

pub data Entry { key id: Text, at: Moment, what: Text, loads: Text, held: Mix, limits: Limits }

pub Entry is fields.Fields

// Gives the newest first. It names haulers, so it's only for managers.
export query of_pile(staff: Staff, db: State, pile_id: Text) -> List<Entry> {
  db.history.all().under(pile_id).reversed().to_list().map(((key, saved)) => Entry {
    id: key.1,
    at: saved.at,
    what: "{verb(saved.event)} by {account.name_of(db, saved.user_id)}",
    loads: saved.moved.map(moved => describe(db, staff, moved)).join(", with "),
    held: saved.held,
    limits: saved.limits,
  })
}

table verb(event: Event) -> Str {
  :opened    => "Opened"
  :changed   => "Settings changed"
  :closed    => "Closed"
  :reopened  => "Reopened"
  :accepted  => "Accepted"
  :weighed   => "Weighed in"
  :corrected => "Corrected"
  :put_back  => "Put back"
  :canceled  => "Canceled"
}

fn describe(db: State, staff: Staff, moved: Moved) -> Text {
  load = loads.shown(db, access.load(db, User.of_staff(staff), moved.load_id))
  "{words.weight(moved.portion.kg)} {load.material} at {moved.portion.water}% from {load.hauler}"
}
