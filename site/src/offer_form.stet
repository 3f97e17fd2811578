// The form in which a hauler offers a load.
import editing { Draft }
import widgets/toasts
import ../../share/mix { Portion }
import ../../src/loads { Offer }
import ../../src/materials { Material }
import ./calendar
import ./layout { Field }
import ./outlook_views { OfferOutlook }

// `suggested` is the id of a material to start with, if it's one of `materials`.
pub view OfferForm(materials: [Material], suggested: Str) {
  var draft = Draft<Offer>.blank().preset((edit new) => {
    if materials.any(it => it.id == suggested) { new.material_id.set(suggested) }
    new.day.set(calendar.today)
  })

  <form
    edits={edit @draft}
    key={suggested}
    on.submit={
      _ = await Server.loads.offer(form)
      form.reset()
      toasts.show("Your load is in the queue.", kind: :success)
    }
  >
    <div>
      <label>
        "Material"
        <select value={edit @draft.material_id} required>
          <option value="">"Choose…"</option>
          for material in materials {
            <option value={material.id}>{material.details.name}</option>
          }
        </select>
      </label>
    </div>
    <div class="halves">
      <Field label="Weight (kg)" value={edit @draft.kg} inputmode="numeric" required/>
      <Field label="Day" type="date" value={edit @draft.day} required/>
    </div>
    <Field label="Note for the manager" value={edit @draft.note} placeholder="Optional"/>
    chosen = materials.first_where(it => it.id == @draft.material_id.text())
    if chosen is some(material) and @draft.kg.value() is some(kg) {
      <OfferOutlook portion={Portion { kg, water: material.details.water }}/>
    }
    <button class="primary">"Offer it"</button>
  </form>
}
