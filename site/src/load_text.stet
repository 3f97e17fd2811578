// How a load is written wherever it's listed.
import ../../share/words
import ../../src/loads { Load, Stage }
import ./calendar

pub fn title(load: Load) -> Text { "{words.weight(load.portion.kg)} {load.material}" }

pub view LoadText(load: Load, names_hauler: Bool = true) {
  <div class="load">
    <strong>{title(load)}</strong>
    <small>
      if names_hauler { "{load.hauler} · " }
      "{load.portion.water}% water · "
      if load.stage is :waiting | :accepted and load.day < calendar.today {
        <span class="warning">"was due {calendar.name(load.day)}"</span>
      } else {
        {calendar.name(load.day)}
      }
    </small>
    <Remarks load={load}/>
  </div>
}

pub view Remarks(load: Load) {
  if not load.note.is_blank() { <small class="note">{load.note}</small> }
  if not load.reason.is_blank() { <small class="danger">"The site says: {load.reason}"</small> }
}

pub view StageBadge(load: Load, names_pile: Bool = true) {
  match load.stage {
    :waiting => <span class="badge warning">"Waiting"</span>
    :accepted => <span class="badge success">
      "Accepted" if names_pile { " for {load.pile}" }
    </span>
    :delivered => <span class="badge">"Delivered"</span>
    :declined => <span class="badge danger">"Declined"</span>
    :canceled => <span class="badge">"Canceled"</span>
  }
}
