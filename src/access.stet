// Who may see and do what. Queries and mutations get their rows from these functions, and don't
// test the user themselves. One that's only for managers takes a `Staff`, which nobody else can
// get.
import calls
import server/backend { User }
import ./roles { Role }
import ./state { Material, Pile, State }

pub fn is_manager(user: User) -> Bool { user.role >= Role.manager.rank() }

// Anyone who is signed in may see any material.
pub fn material(db: State, id: Str) -> Material {
  db.materials.get(id) else fail calls.not_found("That material isn't on the site's list.")
}

// The same goes for a pile, whose row has only totals.
pub fn pile(db: State, id: Str) -> Pile {
  db.piles.get(id) else fail calls.not_found("There's no such pile.")
}

pub fn open_pile(db: State, id: Str) -> Pile {
  found = pile(db, id)
  if not found.is_open { fail calls.invalid("{found.name} has been closed.") }
  found
}
