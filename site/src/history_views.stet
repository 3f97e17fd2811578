// A pile's history, as a chart and as a table.
import locale
import extra/data_table
import ../../share/words
import ../../src/history { Entry }

pub view History(pile_id: Str) {
  live entries = Server.history.of_pile(pile_id)
  live columns = [
    data_table.column("what", "What happened", sortable: false, cell_class: "wrap"),
    data_table.column("at", "When", sortable: false),
    data_table.column("weight", "Pile's weight", numeric: true, has_data: false),
    data_table.column("moisture", "Moisture", numeric: true, has_data: false),
  ]
  live table = data_table.table(@entries, entry => entry.id, @columns)

  <section>
    <h2>"History"</h2>
    if @entries is some(entries) {
      <MoistureChart newest_first={entries.filter(it => it.held.kg > 0)}/>
    }
    <data_table.Table table={@table} label="History">
      view cell(entry, field) {
        match field {
          "what" => <div class="load">{entry.what} " " <small>{entry.loads}</small></div>
          "at" => "{locale.date_time(entry.at)}"
          "weight" => "{words.weight(entry.held.kg)}"
          else => <span class.danger={is_flagged(entry)}>{reading(entry)}</span>
        }
      }
    </data_table.Table>
    if @table.page_count > 1 { <data_table.Footer table={@table}/> }
  </section>
}

fn is_flagged(entry: Entry) -> Bool { entry.held.imbalance(entry.limits) is not none }

fn reading(entry: Entry) -> Text {
  moisture = words.moisture(entry.held, entry.limits)
  problem = entry.held.imbalance(entry.limits) else return moisture
  "{moisture}, {problem.words}"
}

fn percent(entry: Entry) -> F64 { F64(entry.held.water) / F64(entry.held.kg) }

const most_charted = 12

// A column for each of the latest changes, with the range at the time and a dot at the moisture.
// The table has the same figures for a screen reader.
view MoistureChart(newest_first: [Entry]) {
  if newest_first.size < 2 { return }

  charted = newest_first[..min(newest_first.size, most_charted)].reversed()
  levels = charted.flat_map(it => [percent(it), F64(it.limits.driest), F64(it.limits.wettest)])
  lowest = levels.min() else return
  highest = levels.max() else return

  <div
    class="chart"
    aria-hidden="true"
    style.--lowest="{lowest - 1.0}"
    style.--highest="{highest + 1.0}"
  >
    for entry in charted {
      <div style.--driest="{entry.limits.driest}" style.--wettest="{entry.limits.wettest}">
        <span class.danger={is_flagged(entry)} style.--moisture="{percent(entry)}">
          {words.moisture(entry.held, entry.limits)}
        </span>
      </div>
    }
  </div>
  <small class="muted">
    "Moisture after each of the latest changes, oldest first. The green band is the range."
  </small>
}
