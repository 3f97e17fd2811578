// A pile's second reading. `ground` is its delivered loads alone, and `held` also counts those that
// are on their way.
import ./mix { Limits, Mix, Problem }

// Every load weighs something, so the readings differ just when one is on its way.
pub fn is_expecting(held: Mix, ground: Mix) -> Bool { ground != held }

// Says which way the heap is out of range, unless nothing is on its way and the flag says so.
pub fn mark(held: Mix, ground: Mix, limits: Limits) -> Problem? {
  claim (result == :too_wet) == (ground != held and ground.water > limits.wettest * ground.kg)
  claim if ground.kg >= 0 {
    (result == :too_dry) == (ground != held and ground.water < limits.driest * ground.kg)
  }

  claim result != :no_room

  // No heap goes sour, or dries out, with neither a mark nor a flag.
  claim if result is none and limits.driest * held.kg <= held.water <= limits.wettest * held.kg {
    limits.driest * ground.kg <= ground.water <= limits.wettest * ground.kg
  }

  if is_expecting(held, ground) { ground.imbalance(limits) } else { none }
}
