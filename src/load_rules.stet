// What `State.rules` asks of each load that a change adds, edits or removes. `was` is none for one
// that's added, and `now` for one that's removed.
part of state

fn offers_stay(before: State, after: State) -> Bool {
  after.loads.all_changes(before.loads, (_, was, now) => was is none or now?.offer == was?.offer)
}

fn stages_follow(before: State, after: State) -> Bool {
  after.loads.all_changes(before.loads, (_, was, now) => may_follow(was?.stage, now?.stage))
}

table may_follow(earlier: Stage?, later: Stage?) -> Bool {
  none             | some(:waiting)                     => true
  some(:waiting)   | some(:accepted) or some(:declined) or some(:canceled) => true
  some(:accepted)  | some(:delivered) or some(:waiting) or some(:canceled) => true
  some(:delivered) | some(:delivered) or some(:waiting) => true
  _                | _                                  => false
}

fn accepted_loads_fit(before: State, after: State) -> Bool {
  after.loads.all_changes(before.loads, (_, _, now) => fits_if_accepted(before, after, now))
}

// This spells the brief's rule out again, so that a slip in share/mix.stet can't get past it.
fn fits_if_accepted(before: State, after: State, now: Load?) -> Bool {
  load = now else return true
  if load.stage is not :accepted { return true }

  Placement { pile_id, portion } = load.placement else return false
  offer = load.offer.read(private_rows.read_as(load.offer.owner)) else return false
  material = after.materials.get(offer.material_id) else return false
  Pile { limits, held, is_open, .. } = after.piles.get(pile_id) else return false

  // Otherwise a change could make any load fit, by moving the limits or the water content to suit.
  before.piles.get(pile_id)?.limits == limits
    and before.materials.get(offer.material_id)?.water == material.water
    and (portion.kg, portion.water) == (offer.kg, material.water)
    and is_open
    and held.kg <= limits.capacity
    and limits.driest * held.kg <= held.water <= limits.wettest * held.kg
}

// The figures that the rule above asks for, for a proof about a loop that accepts loads.
pub spec fn State.is_as_offered(self, load: Load, portion: Portion) -> Bool {
  offer = load.offer.read(private_rows.read_as(load.offer.owner)) else return false
  portion.kg == offer.kg and @materials.row(offer.material_id)?.water == portion.water
}

// Weighing in isn't held to a pile's range, so it mustn't be a way onto some other pile.
fn deliveries_stay_put(before: State, after: State) -> Bool {
  after.loads.all_changes(before.loads, (_, was, now) => {
    now?.stage != :delivered or now?.placement?.pile_id == was?.placement?.pile_id
  })
}

// ## Loads that are on their way

// Whether a load is on its way to a pile that's closed, or isn't there.
fn State.strands(self, load: Load?) -> Bool {
  pile_id = load?.placement?.pile_id else return false
  load?.stage == :accepted and @piles.get(pile_id)?.is_open != true
}

// This is true of a new server, and `State.invariants` proves that it stays true.
pub spec fn State.strands_no_load(self) -> Bool {
  every id: Text { not @strands(@loads.row(id)) }
}

pub proof fn new_state_strands_no_load() { claim State {}.strands_no_load() }

// ## What a load adds to its pile

fn placed_kg(load: Load) -> Int {
  placement = load.placement else return 0
  placement.portion.kg
}

fn placed_water(load: Load) -> Int {
  placement = load.placement else return 0
  placement.portion.kg * placement.portion.water
}
