// Who may see and do what. Queries and mutations get their rows from these functions, and don't
// test the user themselves. One that's only for managers takes a `Staff` in place of a `User`.
import calls
import server/backend { Tx, User }
import server/private_rows
import ../share/mix { Portion }
import ./roles { Role }
import ./state { Load, Material, Offer, Pile, Stage, State }

pub fn is_manager(user: User) -> Bool { user.role >= Role.manager.rank() }

// Anyone who is signed in may see any material.
pub fn material(db: State, id: Str) -> Material {
  db.materials.get(id) else fail calls.not_found("That material isn't on the site's list.")
}

// The same goes for a pile, whose row has only totals.
pub fn pile(db: State, id: Str) -> Pile {
  db.piles.get(id) else fail calls.not_found("There's no such pile.")
}

pub fn open_pile(db: State, id: Str) -> Pile {
  found = pile(db, id)
  if not found.is_open { fail calls.invalid("{found.name} has been closed.") }
  found
}

// ## Loads

// A load that the user may see.
pub data Found { id: Text, load: Load, offer: Offer }

// Returns none unless the user is the load's hauler, or a manager.
pub fn read_load(user: User, id: Str, stored: Load) -> Found? {
  claim (result is not none) == (stored.offer.owner == user.id or user.role >= Role.manager.rank())

  if stored.offer.owner != user.id and not is_manager(user) { return none }
  Found { id, load: stored, offer: try stored.offer.read(private_rows.read_as(stored.offer.owner)) }
}

// A hauler can't tell someone else's load from one that doesn't exist.
pub fn load(db: State, user: User, id: Str) -> Found {
  if db.loads.get(id) is some(stored) and read_load(user, id, stored) is some(found) {
    return found
  }

  fail calls.not_found("There's no such load.")
}

pub fn check_is_hauler(tx: Tx, found: Found) {
  if found.load.offer.owner != tx.user_id {
    fail calls.forbidden("Only the hauler who offered a load can cancel it.")
  }
}

pub fn own_loads(db: State, user: User) -> List<Found> {
  visible(user, db.loads.all_with_key(it => it.hauler, user.id).to_list())
}

pub fn visible_loads(db: State, user: User) -> List<Found> {
  if is_manager(user) { visible(user, db.loads.all().to_list()) } else { own_loads(db, user) }
}

pub fn loads_at(db: State, user: User, stage: Stage) -> List<Found> {
  visible(user, db.loads.all_with_key(it => it.stage, stage.name).to_list())
}

// The loads on their way to a pile. Of those that the user may not see, there are only the figures.
pub data Expected { visible: List<Found> = [], hidden: List<Portion> = [] }

pub fn expected_at(db: State, user: User, pile_id: Str) -> Expected {
  var expected = Expected {}
  for (id, stored) in db.loads.all_with_key(it => it.expected_at, pile_id).to_list() {
    place = stored.placement else panic("an accepted load has a pile")
    match read_load(user, id, stored) {
      some(found) => expected.visible.push(found)
      none => expected.hidden.push(place.portion)
    }
  }

  expected
}

fn visible(user: User, rows: [(Text, Load)]) -> List<Found> {
  rows.filter_map(((id, stored)) => read_load(user, id, stored))
}

// All that anyone may learn of someone else's waiting load. The id is only for the server.
pub data Anonymous { id: Text, material: Text, portion: Portion }

pub fn anonymous_queue(db: State) -> List<Anonymous> {
  db.loads.all_with_key(it => it.stage, Stage.waiting.name).to_list().filter_map(((id, stored)) => {
    Offer { material_id, kg, .. } = try stored.offer.read(private_rows.read_as(stored.offer.owner))
    Material { name, water, .. } = material(db, material_id)
    some(Anonymous { id, material: name, portion: Portion { kg, water } })
  })
}
