// Every load, to search, sort and download. A hauler gets only their own.
import browser
import icons { Icon }
import locale
import extra/data_table { column, DataTable, Query }
import widgets/dialog { Dialog }
import ../../share/words
import ../../src/account
import ../../src/book
import ../../src/gate
import ../../src/loads { Load }
import ../../src/piles { Pile }
import ./layout { Shell }
import ./leaving { PutBackButton, PutBackQuestion }
import ./load_text { Remarks, StageBadge }
import ./weighing { WeighButton, WeighingDialog }

view BookScreen(
  edit search: Text = "",
  edit filter: Text = "",
  edit sort: Text = "",
  edit page: Int = 1,
  edit page_size: Int = 25,
) at "/book" in Shell {
  live query = Query {
    search: @search,
    filter: @filter,
    sort: @sort,
    page: @page,
    page_size: @page_size,
  }

  live found = await Server.book.page(Query {
    search: @search,
    filter: @filter,
    sort: @sort,
    page: @page,
    page_size: @page_size,
  })

  live is_manager = await Server.account.is_manager()
  live all_piles = await Server.piles.list()
  live table = data_table.table(
    @found.page.rows,
    load => load.id,
    columns(@is_manager),
    @query,
    default_sort: "-day",
    server_total: @found.page.total,
    is_loading: @found.page.query != @query,
    on.query: (@search, @filter, @sort, @page, @page_size) = value.parts(),
  )

  // The load that's being corrected or put back, as its row showed it. Its dialog isn't in that
  // row, which other people's changes can push off the page.
  var corrected: Load? = none
  var unwanted: Load? = none

  action download() {
    skip if running

    sheet = await Server.book.spreadsheet(@query)
    Files.download(File([sheet], "deliveries.csv"))
  }

  <title>"Delivery book"</title>
  <header>
    <hgroup>
      <h1>"Delivery book"</h1>
      <p>
        "{@found.page.total.with_noun("load", "loads")} · {words.weight(@found.delivered_kg)} delivered"
      </p>
    </hgroup>
    <button on.click={download()}><Icon name={icons.download}/>"Download"</button>
  </header>
  <DataTable table={@table} label="Loads" empty="No loads have been offered yet.">
    view cell(load, field) {
      <BookCell
        load={load}
        field={field}
        all_piles={@all_piles}
        on.correct={@corrected = load}
        on.put_back={@unwanted = load}
      />
    }
  </DataTable>
  if @corrected is some(load) {
    <Correction key={load.id} clicked={load} all_piles={@all_piles} on.close={@corrected = none}/>
  }
  if @unwanted is some(load) {
    <PutBackQuestion clicked={load} all_piles={@all_piles} on.close={@unwanted = none}/>
  }
}

fn columns(is_manager: Bool) -> List<data_table.Column> {
  [
    column("material", "Material", cell_class: "wrap"),
    column("day", "Day"),
    column("hauler", "Hauler"),
    column("portion.kg", "Weight", numeric: true),
    column("portion.water", "Water", numeric: true),
    column("stage", "Status", filter: true, cell_class: "card-top"),
    column("pile", "Pile"),
    data_table.actions_column("Actions", width: 168),
  ].filter(it => is_manager or it.field is not "hauler" | "actions")
}

view BookCell(load: Load, field: Str, all_piles: [Pile], on.correct, on.put_back) {
  match field {
    "material" => <div class="load"><strong>{load.material}</strong><Remarks load={load}/></div>
    "day" => "{locale.date(load.day)}"
    "hauler" => "{load.hauler}"
    "portion.kg" => "{words.weight(load.portion.kg)}"
    "portion.water" => "{load.portion.water}%"
    "stage" => <StageBadge load={load} names_pile={false}/>
    "pile" => "{load.pile}"
    else => {
      if load.stage is :delivered and all_piles.any(it => it.id == load.pile_id and it.is_open) {
        <div class="row book-actions">
          <WeighButton load={load} on.click={on.correct()}/>
          <PutBackButton load={load} on.click={on.put_back()}/>
        </div>
      }
    }
  }
}

// This follows the saved load, so that another manager's change to it is shown. They may even put
// it back, and have it delivered to another pile.
view Correction(clicked: Load, all_piles: [Pile], on.close) {
  live saved = Server.gate.one(clicked.id)

  load = @saved else clicked

  if load.stage is :delivered and all_piles.first_where(it => it.id == load.pile_id) is some(pile) {
    <WeighingDialog load={load} pile={pile} on.close={on.close()}/>
  } else {
    <Dialog aria-label="Correct a load" on.close={on.close()}>
      <p>"That load has been put back, so it has no figures to correct."</p>
      <footer><button on.click={on.close()}>"Close"</button></footer>
    </Dialog>
  }
}
