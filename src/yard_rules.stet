// What `State.rules` asks of the materials and the piles.
part of state

fn materials_stay(before: State, after: State) -> Bool {
  after.materials.all_changes(before.materials, (_, _, now) => now is not none)
}

fn piles_stay(before: State, after: State) -> Bool {
  after.piles.all_changes(before.piles, (_, _, now) => now is not none)
}

fn closed_piles_rest(before: State, after: State) -> Bool {
  after.piles.all_changes(
    before.piles,
    (_, was, now) => was?.is_open != false or now?.held == was?.held,
  )
}

// ## Names
// One that an earlier release saved may be at fault, so it's left alone until it's changed, or its
// pile is reopened.

fn materials_are_named_apart(before: State, after: State) -> Bool {
  after.materials.all_changes(before.materials, (_, was, now) => {
    name = now?.name else return true
    if name == was?.name { return true }
    naming.fault(name) is none and after.materials.count_by(it => it.name, naming.key(name)) == 1
  })
}

fn piles_are_named_apart(before: State, after: State) -> Bool {
  after.piles.all_changes(before.piles, (_, was, now) => {
    Pile { name, is_open, .. } = now else return true
    if not is_open or (was?.is_open == true and name == was?.name) { return true }
    naming.fault(name) is none and after.piles.count_by(it => it.open_name, naming.key(name)) == 1
  })
}
