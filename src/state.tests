// These tests break each rule in `State.rules` on purpose. The mutations never do, so nothing else
// would notice if a rule were weakened or removed.

const north = Pile { name: "North", limits: Limits { capacity: 1_000 }, opened_at: Moment.epoch() }

// Returns whether the rules let `user_id` make this edit.
fn is_allowed(user_id: Str, role: Int = 0, make_edit: fn(edit State)) -> Bool {
  var before = State {}
  before.materials.insert("straw", Material { name: "Straw", water: 12 })
  before.piles.insert("north", north)
  var after = copy before, tx = saved_state.fake_tx(user_id, Moment.epoch(), role)
  make_edit(edit after)
  saved_state.run_rules(before, after, edit tx)
  tx.broken_rule is none  // It's an Error, whose text() is the rule's message, or else its name.
}

test "only a manager sets someone else's name" {
  expect is_allowed("ann", current => current.names.put("ann", "Ann"))
  expect not is_allowed("bo", current => current.names.put("ann", "Ann"))
  expect is_allowed("bo", Role.manager.rank(), current => current.names.put("ann", "Ann"))
}

test "only a manager changes the materials" {
  hay = Material { name: "Hay", water: 15 }
  expect is_allowed("meg", Role.manager.rank(), current => current.materials.put("hay", hay))
  expect not is_allowed("ann", current => current.materials.put(each("hay", "straw"), hay))
}

test "only a manager opens, changes or closes a pile" {
  changed = each(
    Pile { ..north, name: "Mine" },
    Pile { ..north, limits: Limits { capacity: 1_000, wettest: 90 } },
    Pile { ..north, is_open: false },
  )
  expect is_allowed("meg", Role.manager.rank(), current => current.piles.put("north", changed))
  expect not is_allowed("ann", current => current.piles.put(each("north", "new"), changed))
}
