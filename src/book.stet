// The delivery book, which has every load that the user may see.
import calls
import csv
import text_search
import extra/data_table { Query, ServerPage }
import extra/text_order
import server/backend { User }
import ./access
import ./loads { Load }
import ./state { State }

// `delivered_kg` is for all the loads that match, and not just this page of them.
pub data Book { page: ServerPage<Load>, delivered_kg: Int }

export query page(user: User, db: State, query: Query) -> Book {
  found = matching(db, user, query)
  delivered = found.filter(load => load.stage is :delivered)
  Book { page: query.page_of(found), delivered_kg: delivered.sum(load => Int(load.portion.kg)) }
}

// The same loads as CSV.
export query spreadsheet(user: User, db: State, query: Query) -> Text {
  var sheet = csv.Writer.for_people(',')
  sheet.write_row([
    "Day", "Hauler", "Material", "Offered (kg)", "Weight (kg)", "Water (%)", "Status", "Pile",
    "Note",
  ])
  for load in matching(db, user, query) {
    Load { day, hauler, material, offered_kg, portion, stage, pile, note, .. } = load
    sheet.write_row([
      "{day}",
      hauler,
      material,
      "{offered_kg}",
      "{portion.kg}",
      "{portion.water}",
      stage.name,
      pile,
      note,
    ])
  }

  // Excel needs the byte-order mark to read names with accents.
  "\u{feff}{sheet.take_text()}"
}

// Reading a query takes time by the square of its length. This leaves room for a whole note.
const longest_query = 500

fn matching(db: State, user: User, query: Query) -> List<Load> {
  if (query.search + query.filter + query.sort).char_count() > longest_query {
    fail calls.invalid("That search is too long.")
  }

  (stages, words) = (query.filter_values("stage"), query.search_words())
  var found = access.visible_loads(db, user)
    .filter(it => stages.is_empty() or stages.has(it.load.stage.name))
    .map(it => loads.shown(db, it))
  if not words.is_empty() { found.retain(load => mentions_all(load, words)) }

  order = query.order("-day")
  match order.field {
    "material" => text_order.sort_by(edit found, load => load.material)
    "hauler" => text_order.sort_by(edit found, load => load.hauler)
    "pile" => text_order.sort_by(edit found, load => load.pile)
    "portion.kg" => found.sort_by(load => load.portion.kg)
    "portion.water" => found.sort_by(load => load.portion.water)
    "stage" => found.sort_by(load => Int(load.stage))
    else => found.sort_by(load => load.day)
  }

  if order.is_descending { found.reverse() }
  found
}

// `words` are already folded.
fn mentions_all(load: Load, words: [Text]) -> Bool {
  text = text_search.fold("{load.material} {load.hauler} {load.pile} {load.note}")
  words.all(word => text.contains(word))
}
