// What a pile could still take.
import ./mix { heaviest_load, is_workable, Limits, Mix, Percent }

// Every whole weight from `least` to `most` kilograms.
pub data Amount { least: Int, most: Int }

// The weights at which one load with this water content would be accepted, if there are any.
pub fn amount(held: Mix, limits: Limits, water: Percent) -> Amount? {
  // Nobody is asked for a load that would be refused, and no weight that would do is left out.
  claim every kg in 1..=heaviest_load {
    (result is some(found) and found.least <= kg <= found.most)
      == is_workable(limits, held.kg + kg, held.water + kg * water)
  }

  claim if result is some(found) { 1 <= found.least <= found.most <= heaviest_load }

  with_room = Amount { least: 1, most: min(limits.capacity - held.kg, heaviest_load) }
  wet_enough = narrow(with_room, water - limits.driest, limits.driest * held.kg - held.water)
  dry_enough = narrow(wet_enough, limits.wettest - water, held.water - limits.wettest * held.kg)
  if dry_enough.least <= dry_enough.most { dry_enough } else { none }
}

// Keeps the weights that make up a `shortfall`, when each kilogram makes up `gain` of it. Either
// may be negative.
fn narrow(weights: Amount, gain: Int, shortfall: Int) -> Amount {
  claim every kg: Int {
    (result.least <= kg <= result.most)
      == (weights.least <= kg <= weights.most and kg * gain >= shortfall)
  }

  claim result.least >= weights.least and result.most <= weights.most

  Amount { least, most } = weights
  if gain > 0 {
    return Amount { least: max(least, shortfall.ceil_div(gain)), most }
  }

  if gain < 0 {
    return Amount { least, most: min(most, (-shortfall).floor_div(-gain)) }
  }

  if shortfall > 0 { Amount { least, most: min(most, least - 1) } } else { weights }
}

pub data Recipe { wet_kg: Int, dry_kg: Int }

// Shares a pile's room between a wet material and a dry one, aiming for the middle of its range.
// It's none unless that takes some of each.
pub fn recipe(held: Mix, limits: Limits, wet: Percent, dry: Percent) -> Recipe? {
  claim if result is some(Recipe { wet_kg, dry_kg }) {
    wet_kg > 0
      and dry_kg > 0
      and held.kg + wet_kg + dry_kg == limits.capacity
      and is_workable(limits, limits.capacity, held.water + wet_kg * wet + dry_kg * dry)
  }

  if wet <= dry { return none }
  room = limits.capacity - held.kg
  target = limits.capacity * (limits.driest + limits.wettest) / 2
  wet_kg = (target - held.water - room * dry) / (wet - dry)
  dry_kg = room - wet_kg
  if wet_kg <= 0 or dry_kg <= 0 { return none }

  full = Mix { kg: limits.capacity, water: held.water + wet_kg * wet + dry_kg * dry }
  if full.problem(limits) is none { Recipe { wet_kg, dry_kg } } else { none }
}
