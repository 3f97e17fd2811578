// Every load, to search, sort and download. A hauler gets only their own.
import browser
import icons { Icon }
import locale
import extra/data_table { column, DataTable, Query }
import ../../share/words
import ../../src/account
import ../../src/book
import ../../src/loads { Load }
import ../../src/piles { Pile }
import ./layout { Shell }
import ./load_dialogs { Correction, pile_of, PutBackButton, PutBackQuestion }
import ./load_text { Remarks, StageBadge }
import ./weighing { WeighButton }

view BookScreen(
  edit search: Text = "",
  edit filter: Text = "",
  edit sort: Text = "",
  edit page: Int = 1,
  edit page_size: Int = 25,
) at "/book" in Shell {
  live query = Query {
    search: @search,
    filter: @filter,
    sort: @sort,
    page: @page,
    page_size: @page_size,
  }

  // An awaited query runs before the view has its live values, so it can't be given `query`.
  live found = await Server.book.page(Query {
    search: @search,
    filter: @filter,
    sort: @sort,
    page: @page,
    page_size: @page_size,
  })

  live is_manager = await Server.account.is_manager()
  live all_piles = await Server.piles.list()
  live table = data_table.table(
    @found.page.rows,
    load => load.id,
    columns(@is_manager),
    @query,
    default_sort: "-day",
    server_total: @found.page.total,
    is_loading: @found.page.query != @query,
    on.query: (@search, @filter, @sort, @page, @page_size) = value.parts(),
  )

  // Their dialogs aren't in their rows, which other people's changes can push off the page.
  var to_correct: Load? = none
  var to_put_back: Load? = none

  action download() {
    skip if running

    sheet = await Server.book.spreadsheet(@query)
    Files.download(File([sheet], "deliveries.csv"))
  }

  <title>"Delivery book"</title>
  <header>
    <hgroup>
      <h1>"Delivery book"</h1>
      <p>
        "{@found.page.total.with_noun("load", "loads")} · {words.weight(@found.delivered_kg)} delivered"
      </p>
    </hgroup>
    <button on.click={download()}><Icon name={icons.download}/>"Download"</button>
  </header>
  <DataTable table={@table} label="Loads" empty="No loads have been offered yet.">
    view cell(load, field) {
      <BookCell
        load={load}
        field={field}
        all_piles={@all_piles}
        on.correct={@to_correct = load}
        on.put_back={@to_put_back = load}
      />
    }
  </DataTable>
  if @to_correct is some(load) {
    <Correction key={load.id} clicked={load} all_piles={@all_piles} on.close={@to_correct = none}/>
  }
  if @to_put_back is some(load) {
    <PutBackQuestion clicked={load} all_piles={@all_piles} on.close={@to_put_back = none}/>
  }
}

fn columns(is_manager: Bool) -> List<data_table.Column> {
  [
    column("material", "Material", cell_class: "wrap"),
    column("day", "Day"),
    column("hauler", "Hauler"),
    column("portion.kg", "Weight", numeric: true),
    column("portion.water", "Water", numeric: true),
    column("stage", "Status", filter: true, cell_class: "card-top"),
    column("pile", "Pile"),
    data_table.actions_column("Actions", width: 168),
  ].filter(it => is_manager or it.field is not "hauler" | "actions")
}

view BookCell(load: Load, field: Str, all_piles: [Pile], on.correct, on.put_back) {
  match field {
    "material" => <div class="load"><strong>{load.material}</strong><Remarks load={load}/></div>
    "day" => "{locale.date(load.day)}"
    "hauler" => "{load.hauler}"
    "portion.kg" => "{words.weight(load.portion.kg)}"
    "portion.water" => "{load.portion.water}%"
    "stage" => <StageBadge load={load} names_pile={false}/>
    "pile" => "{load.pile}"
    else => {
      if load.stage is :delivered and pile_of(load, all_piles)?.is_open == true {
        <div class="row book-actions">
          <WeighButton load={load} on.click={on.correct()}/>
          <PutBackButton load={load} on.click={on.put_back()}/>
        </div>
      }
    }
  }
}
