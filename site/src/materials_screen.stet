// What the site takes, and how wet each material is.
import editing { Draft }
import icons { Icon }
import extra/data_table
import widgets/dialog { Dialog }
import ../../src/account
import ../../src/materials { Details, Material }
import ./layout { DialogButtons, Field, Shell }

view MaterialsScreen() at "/materials" in Shell {
  live listed = await Server.materials.list()
  live is_manager = await Server.account.is_manager()
  var is_adding = false
  var edited_id: Text? = none

  <title>"Materials"</title>
  <header>
    <hgroup>
      <h1>"Materials"</h1>
      <p>"What the site takes, and how much of each one's weight is water."</p>
    </hgroup>
    if @is_manager {
      <button class="primary" on.click={@is_adding = true}>
        <Icon name={icons.plus}/>"Add a material"
      </button>
    }
  </header>
  if @listed.is_empty() {
    <div class="empty">
      <Icon name={icons.leaf}/>
      <p>"No materials are listed yet."</p>
      if @is_manager {
        <button on.click={await Server.materials.add_common()}>"Start with common ones"</button>
      }
    </div>
  } else {
    <MaterialTable listed={@listed} may_edit={@is_manager} on.choose={@edited_id = value}/>
  }
  if @is_adding { <NewMaterial on.close={@is_adding = false}/> }
  if @listed.first_where(it => it.id == @edited_id) is some(material) {
    <MaterialEditor material={material} on.close={@edited_id = none}/>
  }
}

view MaterialTable(listed: List<Material>, may_edit: Bool, on.choose: Text) {
  live columns: List<data_table.Column> = [
    data_table.column("details.name", "Material"),
    data_table.column("details.water", "Water"),
    data_table.column("details.is_taken", "Offers"),
    data_table.actions_column("Actions", width: 88),
  ]
  live table = data_table.table(
    listed,
    material => material.id,
    @columns.filter(column => may_edit or not column.is_actions),
    is_paged: false,
  )

  <data_table.Table table={@table} label="Materials" style.max-height="75vh">
    view cell(material, field) {
      details = material.details
      match field {
        "details.name" => <strong>{details.name}</strong>
        "details.water" => <span class="water-bar" style.--water="{details.water}%">
          "{details.water}%"
        </span>
        "details.is_taken" if details.is_taken => <span class="status success">"Welcome"</span>
        "details.is_taken" => <span class="status">"Paused"</span>
        else => <button
          class="ghost small"
          aria-label="Edit {details.name}"
          on.click={on.choose(material.id)}
        >
          "Edit"
        </button>
      }
    }
  </data_table.Table>
}

view NewMaterial(on.close) {
  var draft = Draft<Details>.blank()

  <Dialog aria-label="New material" on.close={on.close()}>
    <form
      edits={edit @draft}
      key={1}
      on.submit={
        _ = await Server.materials.add(form)
        on.close()
      }
    >
      <h2>"New material"</h2>
      <MaterialFields details={edit @draft}/>
      <DialogButtons accept="Add" on.close={on.close()}/>
    </form>
  </Dialog>
}

view MaterialEditor(material: Material, on.close) {
  var draft = Draft.of(material.details)

  <Dialog aria-label="Edit material" on.close={on.close()}>
    <form
      edits={edit @draft}
      key={material.id}
      on.submit={
        await Server.materials.update(material.id, form)
        on.close()
      }
    >
      <h2>"Edit material"</h2>
      <MaterialFields details={edit @draft}/>
      <p class="muted">
        "A new figure applies to waiting loads. Accepted loads keep the one they were accepted at."
      </p>
      <label>
        <input type="checkbox" role="switch" checked={edit @draft.is_taken}/>
        "Haulers may offer it"
      </label>
      <DialogButtons accept="Save" on.close={on.close()}/>
    </form>
  </Dialog>
}

view MaterialFields(edit details: Draft<Details>) {
  <Field label="Name" value={edit @details.name} required autocomplete="off"/>
  <Field label="Water content (%)" value={edit @details.water} inputmode="numeric" required/>
}
