// A load as the server shows it to the page.
import fields
import time
import ./mix { Kilograms, Portion }

pub type Stage = waiting | accepted | delivered | declined | canceled

// A mutation that decides on a load takes this back, and refuses if any of it has changed since.
pub data Load {
  key id: Text,
  revision: Int,
  hauler: Text,
  material: Text,
  portion: Portion,  // what it counts as now
  offered_kg: Kilograms,
  day: time.Date,
  note: Text,
  stage: Stage,
  reason: Text,
  pile_id: Text?,
  pile: Text,  // "" unless it has a place on one
}

pub Load is fields.Fields

// A new name for its pile is no reason to keep a load there. So to cancel one or put it back, both
// the page and the server compare just this much of it.
pub fn Load.without_pile_name(self) -> Load { Load { ..self, pile: "" } }
