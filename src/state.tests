// These tests break each rule on purpose. The mutations never do, so nothing else would notice if a
// rule were weakened or removed.

const manager = Role.manager.rank()
const north = Pile { name: "North", limits: Limits { capacity: 1_000 }, opened_at: Moment.epoch() }

fn offered_by(hauler_id: Str, kg: Kilograms = 100) -> Load {
  offer = Offer { material_id: "grounds", kg, day: time.date(Moment.epoch()) }
  Load { offer: Private(hauler_id, offer) }
}

// North is empty, and Ann has 100 kg waiting, with this water content.
fn sample(water: Percent = 55) -> State {
  var db = State {}
  db.materials.insert("grounds", Material { name: "Grounds", water })
  db.piles.insert("north", north)
  db.loads.insert("load", offered_by("ann"))
  db
}

// Adds the line that Meg's change to a pile needs, so that only the rule under test is broken.
fn note(edit db: State, event: Event, moved: [Moved] = [], pile_id: Str = "north") {
  Pile { held, limits, .. } = db.piles.get(pile_id) else panic("no such pile")
  line = Entry { at: Moment.epoch(), user_id: "meg", event, moved, held, limits }
  db.history.insert((pile_id, "{db.history.size() + 1}"), line)
}

fn change_north(edit db: State, pile: Pile) {
  db.piles.put("north", pile)
  note(edit db, if pile.is_open { :changed } else { :closed })
}

// Puts Ann's load on a pile, with none of the mutations' checks.
fn force(
  edit db: State,
  stage: Stage = :accepted,
  kg: Kilograms = 100,
  water: Percent = 55,
  pile_id: Str = "north",
) {
  placement = Placement { pile_id, portion: Portion { kg, water } }
  event: Event = match (db.loads.get("load")?.stage, stage) {
    (some(:delivered), _) => :corrected
    (_, :delivered) => :weighed
    else => :accepted
  }

  db.loads.put("load", Load { ..offered_by("ann"), stage, placement })
  _ = db.piles.update(pile_id, pile => { pile.held = Mix {}.plus(placement.portion) })
  note(edit db, event, [Moved { load_id: "load", portion: placement.portion }], pile_id)
}

fn close_north(edit db: State) {
  _ = db.piles.update("north", pile => { pile.is_open = false })
  note(edit db, :closed)
}

// Returns the name of the rule that this edit breaks, or "" if it's allowed.
fn broken(
  user_id: Str,
  role: Int = 0,
  before: State = sample(),
  make_edit: fn(edit State),
) -> Text {
  var after = copy before, tx = saved_state.fake_tx(user_id, Moment.epoch(), role)
  make_edit(edit after)
  saved_state.run_rules(before, after, edit tx)
  if tx.broken_rule is some(rule) { "{rule.text()}" } else { "" }
}

test "only a manager sets someone else's name" {
  expect broken("ann", db => db.names.put("ann", "Ann")) == ""
  expect broken("bo", db => db.names.put("ann", "Ann")).contains("someone else's name")
  expect broken("meg", manager, db => db.names.put("ann", "Ann")) == ""
}

test "only a manager records an invitation, and only as their own" {
  var before = sample()
  before.invited.insert("cy", Invited { sender_id: "al" })
  (id, megs) = (each("cy", "di"), Invited { sender_id: "meg" })
  expect broken("meg", manager, before, db => db.invited.put(id, megs)) == ""
  expect broken("mo", manager, before, db => db.invited.put(id, megs)).contains("invitation")
  expect broken("meg", 0, before, db => db.invited.put(id, megs)).contains("invitation")
  expect broken("ann", 0, before, db => db.invited.remove("cy")).contains("invitation")
}

test "only a manager changes the materials" {
  hay = Material { name: "Hay", water: 15 }
  expect broken("meg", manager, db => db.materials.put("hay", hay)) == ""
  expect broken("ann", db => db.materials.put(each("hay", "grounds"), hay)).contains("materials")
}

test "only a manager opens, changes or closes a pile" {
  changed = each(
    Pile { ..north, name: "Mine" },
    Pile { ..north, limits: Limits { capacity: 1_000, wettest: 90 } },
    Pile { ..north, is_open: false },
  )
  expect broken("meg", manager, db => change_north(edit db, changed)) == ""
  expect broken("ann", db => db.piles.put(each("north", "new"), changed)).contains("closes a pile")
}

test "haulers offer and cancel only their own loads" {
  anns = offered_by("ann")
  (id, load) = each(("new", anns), ("load", Load { ..anns, stage: :canceled }))
  expect broken("ann", db => db.loads.put(id, load)) == ""
  expect broken("bo", each(0, 1, 5), db => db.loads.put(id, load)).contains("their own loads")
}

test "a material is never removed, whether or not it has been offered" {
  var before = sample()
  before.materials.insert("hay", Material { name: "Hay", water: 15 })
  rule = broken("meg", manager, before, db => db.materials.remove(each("hay", "grounds")))
  expect rule == "a material is never removed"
}

test "a pile is never removed, even if it's empty" {
  var before = sample()
  before.piles.put("north", Pile { ..north, is_open: each(true, false) })
  expect broken("meg", manager, before, db => db.piles.remove("north")) == "a pile is never removed"
}

test "a new name has to be readable, and nobody else's, but a saved one is left alone" {
  var before = sample()
  (name, is_allowed) =
    each(("Hay", true), ("\u{200b}", false), ("Oak\tleaves", false), ("NORTH\u{200b}", false))
  before.materials.insert("other", Material { name: "North", water: 15 })
  rules = [
    broken("meg", manager, before, db => db.materials.put(each("grounds", "new"), Material {
      name,
      water: 15,
    })),
    broken("meg", manager, before, db => {
      db.piles.put("south", Pile { ..north, name })
      note(edit db, :opened, pile_id: "south")
    }),
  ]
  expect rules.all(rule => if is_allowed { rule == "" } else { rule.contains("name") })

  before.materials.insert("older", Material { name, water: 15 })
  before.piles.insert("south", Pile { ..north, name })
  expect broken("meg", manager, before, db => db.materials.put("older", Material {
    name,
    water: 16,
  })) == ""

  expect broken("meg", manager, before, db => {
    db.piles.put("south", Pile { ..north, name, limits: Limits { capacity: 900 } })
    note(edit db, :changed, pile_id: "south")
  }) == ""

  before.piles.put("south", Pile { ..north, name, is_open: false })
  reopening = broken("meg", manager, before, db => {
    db.piles.put("south", Pile { ..north, name })
    note(edit db, :reopened, pile_id: "south")
  })

  expect if is_allowed { reopening == "" } else { reopening.contains("name") }
}

test "an offer is never erased or rewritten" {
  (hauler, kg) = each(("ann", 1), ("bo", 100))
  rewritten = Load { ..offered_by(hauler, kg), stage: :canceled }
  expect broken(hauler, db => db.loads.put("load", rewritten)).contains("rewritten")
  expect broken("meg", manager, db => db.loads.remove("load")).contains("erased")
}

test "a canceled load stays canceled" {
  var before = sample()
  before.loads.put("load", Load { ..offered_by("ann"), stage: :canceled })
  expect broken("meg", manager, before, db => force(edit db)).contains("in order")
}

test "only a manager decides on a load" {
  expect broken("meg", manager, db => force(edit db)) == ""
  expect broken("ann", db => force(edit db)).contains("decides")
}

test "a load is accepted only if its pile ends up in range" {
  (water, is_allowed) = each((49, false), (50, true), (60, true), (61, false))
  rule = broken("meg", manager, sample(water), db => force(edit db, water: water))
  expect if is_allowed { rule == "" } else { rule.contains("workable") }
}

test "a load can't be made to fit by accepting it at other figures, or for a closed pile" {
  expect broken("meg", manager, sample(80), db => force(edit db, water: 55)).contains("workable")
  expect broken("meg", manager, db => force(edit db, kg: 1)).contains("workable")

  var before = sample()
  before.piles.put("north", Pile { ..north, is_open: false })
  expect broken("meg", manager, before, db => force(edit db)).contains("workable")
}

test "a load can't be made to fit by changing the pile or the material along with it" {
  var before = sample(80)
  before.piles.put("north", Pile { ..north, limits: Limits { capacity: each(99, 1_000) } })
  widened = broken("meg", manager, before, db => {
    db.piles.put("north", Pile { ..north, limits: Limits { capacity: 1_000, wettest: 80 } })
    force(edit db, water: 80)
  })

  dried = broken("meg", manager, sample(80), db => {
    db.materials.put("grounds", Material { name: "Grounds", water: 55 })
    force(edit db)
  })

  expect widened.contains("workable") and dried.contains("workable")
}

test "a pile holds just what its loads add up to" {
  heavier = Pile { ..north, held: Mix { kg: 1 } }
  wetter = Pile { ..north, held: Mix { water: 1 } }
  expect broken("meg", manager, db => change_north(edit db, heavier)).contains("weighs")
  expect broken("meg", manager, db => change_north(edit db, wetter)).contains("water")
}

test "a load can't get onto a pile by skipping its acceptance" {
  expect broken("meg", manager, db => force(edit db, :delivered)).contains("in order")
}

test "a load can't change piles as it's weighed in or corrected" {
  var before = sample()
  before.piles.insert("south", Pile { ..north, name: "South" })
  force(edit before, each(:accepted, :delivered))
  expect broken("meg", manager, before, db => force(edit db, :delivered, kg: 90)) == ""

  rule = broken("meg", manager, before, db => {
    db.piles.put("north", north)
    force(edit db, :delivered, pile_id: "south")
  })

  expect rule.contains("accepted for")
}

test "a pile can be closed once its loads have come, and not before" {
  (stage, rule) =
    each((Stage.delivered, ""), (:accepted, "a pile isn't closed while a load is on its way"))
  var before = sample()
  force(edit before, stage)
  expect broken("meg", manager, before, db => close_north(edit db)) == rule
}

test "what's on a closed pile doesn't change" {
  var before = sample()
  force(edit before, :delivered)
  expect broken("meg", manager, before, db => force(edit db, :delivered, kg: 90)) == ""
  close_north(edit before)
  expect broken("meg", manager, before, db => force(edit db, :delivered, kg: 90)).contains("closed")
}

// Takes Ann's load off North, with none of the mutations' checks.
fn take_off(edit db: State, stage: Stage, event: Event) {
  db.loads.put("load", Load { ..offered_by("ann"), stage })
  _ = db.piles.update("north", pile => { pile.held = Mix {} })
  note(edit db, event, [Moved { load_id: "load", portion: Portion { kg: 100, water: 55 } }])
}

test "a delivered load leaves its pile only by being put back, by a manager, while that's open" {
  var before = sample()
  force(edit before, :delivered)
  expect broken("meg", manager, before, db => take_off(edit db, :waiting, :put_back)) == ""
  expect broken("ann", 0, before, db => take_off(edit db, :waiting, :put_back)).contains("decides")
  expect broken("ann", 0, before, db => take_off(edit db, :canceled, :canceled))
    .contains("in order")
  expect broken("meg", manager, before, db => take_off(edit db, :declined, :put_back))
    .contains("in order")
  expect broken("meg", manager, before, db => force(edit db)).contains("in order")
  close_north(edit before)
  expect broken("meg", manager, before, db => take_off(edit db, :waiting, :put_back))
    .contains("closed")
}

test "a canceled or declined load can't be put back" {
  var before = sample()
  before.loads.put("load", Load { ..offered_by("ann"), stage: each(:canceled, :declined) })
  expect broken("meg", manager, before, db => db.loads.put("load", offered_by("ann")))
    .contains("in order")
}

test "a pile's history is only added to" {
  var before = sample()
  note(edit before, :opened)
  expect broken("meg", manager, before, db => close_north(edit db)) == ""
  expect broken("meg", manager, before, db => db.history.remove(("north", "1")))
    .contains("only added to")
  expect broken("meg", manager, before, db => alter(edit db, line => { line.event = :closed }))
    .contains("only added to")
}

// Edits the first line of North's history.
fn alter(edit db: State, make_edit: fn(edit Entry)) {
  _ = db.history.update(("north", "1"), make_edit)
}

test "each change to a pile adds one line to its own history" {
  var before = sample()
  before.piles.insert("south", Pile { ..north, name: "South" })
  changed = each(
    Pile { ..north, name: "Mine" },
    Pile { ..north, limits: Limits { capacity: 900 } },
    Pile { ..north, is_open: false },
  )
  noted_under = each("", "south", "north north")
  rule = broken("meg", manager, before, db => {
    db.piles.put("north", changed)
    for pile_id in noted_under.words() { note(edit db, :changed, pile_id: pile_id) }
  })

  expect rule.contains("adds one line")
}

test "a load that's weighed in just as it was offered still needs a line" {
  var before = sample()
  force(edit before)
  expect broken("meg", manager, before, db => force(edit db, :delivered)) == ""
  rule = broken("meg", manager, before, db => {
    _ = db.loads.update("load", load => { load.stage = :delivered })
  })

  expect rule.contains("each load that moved")
}

// Returns the rule that's broken if Ann's load is accepted, with this mistake in its line.
fn misreported(mistake: fn(edit Entry)) -> Text {
  broken("meg", manager, db => {
    force(edit db)
    alter(edit db, mistake)
  })
}

test "each part of a new line has to be true" {
  expect misreported(_ => {}) == ""
  expect misreported(line => { line.held = Mix {} }).contains("true figures")
  expect misreported(line => { line.limits.capacity = 900 }).contains("true figures")
  expect misreported(line => line.moved.clear()).contains("each load that moved")
  expect misreported(line => { line.event = :weighed }).contains("what happened")
  expect misreported(line => { line.moved[0].portion.kg = 99 }).contains("what happened")
  expect misreported(line => { line.user_id = "ann" }).contains("who made the change")
  expect misreported(line => { line.at += 1s }).contains("and when")
}

test "a line can't name a load twice, or one that didn't move" {
  extra = Moved { load_id: each("load", "other"), portion: Portion { kg: 100, water: 55 } }
  expect misreported(line => line.moved.push(extra)).contains("what happened")
}

test "there's no line for what didn't happen" {
  event = Event.all[each(0..Event.all.size)]
  expect broken("meg", manager, db => note(edit db, event)).contains("what happened")
}

test "a line about something else can't hide a change to the pile's settings" {
  var before = sample()
  force(edit before, :delivered)
  is_closing = each(true, false)
  (name, wettest) = each(("Mine", 60), ("North", 90))
  rule = broken("meg", manager, before, db => {
    _ = db.piles.update("north", pile => {
      pile.name = name
      pile.limits.wettest = wettest
    })

    if is_closing { close_north(edit db) } else { force(edit db, :delivered, water: 80) }
  })

  expect rule.contains("what happened")
}

test "nor can it hide that the pile was closed" {
  var before = sample()
  force(edit before)
  rule = broken("meg", manager, before, db => {
    _ = db.piles.update("north", pile => { pile.is_open = false })
    force(edit db, :delivered)
  })

  expect rule.contains("what happened")
}
