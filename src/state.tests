// These tests break each rule in `State.rules` on purpose. The mutations never do, so nothing else
// would notice if a rule were weakened or removed.

const north = Pile { name: "North", limits: Limits { capacity: 1_000 }, opened_at: Moment.epoch() }

const straw = Load {
  offer: Offer { material_id: "straw", kg: 100, day: time.date(Moment.epoch()) },
}

// Returns whether the rules let `user_id` make this edit.
fn is_allowed(user_id: Str, role: Int = 0, make_edit: fn(edit State)) -> Bool {
  var before = State {}
  before.materials.insert("straw", Material { name: "Straw", water: 12 })
  before.piles.insert("north", north)
  before.loads.insert("waiting", Private("ann", straw))
  var after = copy before, tx = saved_state.fake_tx(user_id, Moment.epoch(), role)
  make_edit(edit after)
  saved_state.run_rules(before, after, edit tx)
  tx.broken_rule is none  // It's an Error, whose text() is the rule's message, or else its name.
}

test "only a manager sets someone else's name" {
  expect is_allowed("ann", current => current.names.put("ann", "Ann"))
  expect not is_allowed("bo", current => current.names.put("ann", "Ann"))
  expect is_allowed("bo", Role.manager.rank(), current => current.names.put("ann", "Ann"))
}

test "only a manager changes the materials" {
  hay = Material { name: "Hay", water: 15 }
  expect is_allowed("meg", Role.manager.rank(), current => current.materials.put("hay", hay))
  expect not is_allowed("ann", current => current.materials.put(each("hay", "straw"), hay))
}

test "only a manager opens, changes or closes a pile" {
  changed = each(
    Pile { ..north, name: "Mine" },
    Pile { ..north, limits: Limits { capacity: 1_000, wettest: 90 } },
    Pile { ..north, is_open: false },
  )
  expect is_allowed("meg", Role.manager.rank(), current => current.piles.put("north", changed))
  expect not is_allowed("ann", current => current.piles.put(each("north", "new"), changed))
}

test "haulers offer and cancel only their own loads" {
  (id, load) = each(("new", straw), ("waiting", Load { ..straw, stage: :canceled }))
  expect is_allowed("ann", current => current.loads.put(id, Private("ann", load)))
  expect not is_allowed("bo", each(0, 1, 5), current => current.loads.put(id, Private("ann", load)))
}

test "an offer is never erased or rewritten" {
  canceled = Load { ..straw, stage: :canceled }
  lighter = Load { ..canceled, offer: Offer { ..straw.offer, kg: 1 } }
  expect not is_allowed("ann", current => current.loads.remove("waiting"))
  expect not is_allowed("ann", current => current.loads.put("waiting", Private("ann", lighter)))
  expect not is_allowed("bo", current => current.loads.put("waiting", Private("bo", canceled)))
}
