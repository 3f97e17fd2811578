// The list of what the site takes. Everyone reads it, and managers keep it.
import calls { Edit }
import fields
import server/backend { Staff, Tx, User }
import ../share/mix { Percent }
import ./access
import ./naming
import ./state { Name, State }

pub data Details { name: Name, water: Percent, is_taken: Bool = true }

pub data Material { key id: Text, details: Details }

pub Details is fields.Fields
pub Material is fields.Fields

fn details_of(saved: state.Material) -> Details {
  Details { name: saved.name, water: saved.water, is_taken: saved.is_taken }
}

// Gives the wettest first.
export query list(_: User, db: State) -> List<Material> {
  db.materials.all()
    .map(row => Material { id: row.key(), details: details_of(row.value()) })
    .sorted_by(material => -material.details.water)
}

export mutation add(_: Staff, edit db: State, edit tx: Tx, details: Details) -> Text {
  id = tx.new_id()
  save(edit db, id, details)
  id
}

export mutation update(_: Staff, edit db: State, id: Text, change: Edit<Details>) -> Details {
  details = change.over(details_of(access.material(db, id)))
  save(edit db, id, details)
  details
}

// Rough figures for a new site to start from.
const common: List<Details> = [
  Details { name: "Food scraps", water: 80 },
  Details { name: "Grass clippings", water: 75 },
  Details { name: "Horse manure", water: 70 },
  Details { name: "Coffee grounds", water: 60 },
  Details { name: "Autumn leaves", water: 35 },
  Details { name: "Wood chips", water: 20 },
  Details { name: "Straw", water: 12 },
]

// Leaves alone any that's already listed.
export mutation add_common(_: Staff, edit db: State, edit tx: Tx) {
  for details in common {
    if ids_named(db, details.name).is_empty() { save(edit db, tx.new_id(), details) }
  }
}

fn ids_named(db: State, name: Str) -> List<Text> {
  db.materials.all_with_key(it => it.name, naming.key(name)).keys()
}

fn check_new_name(db: State, id: Str, name: Str) {
  naming.check_readable(name)
  if ids_named(db, name).any(other => other != id) {
    fail calls.invalid("There's already a material with that name.", field: "name")
  }
}

fn save(edit db: State, id: Str, details: Details) {
  Details { name, water, is_taken } = details
  if db.materials.get(id)?.name != name { check_new_name(db, id, name) }
  db.materials.put(id, state.Material { name, water, is_taken })
}
