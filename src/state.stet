// What the server saves, and the rules that it follows. Rows are held in memory, and each change is
// synced to a log on disk before the reply is sent.
part load_rules

import time
import unicode
import server/members
import server/private_rows { Private }
import server/saved_state
import server/store
import ../share/mix { Kilograms, Limits, Mix, Percent }
import ./roles { Role }

// A form shows the message that follows each `where`.
pub type UserName = Text
  where not it.is_blank() and it.char_count() <= 100, "Enter a name of up to 100 characters."

pub type Name = Text
  where not unicode.trim(it).is_empty() and it.char_count() <= 40,
    "Enter a name of up to 40 characters."

// A material is never removed, since loads refer to it. One that isn't taken can't be offered.
pub data Material { name: Name, water: Percent, is_taken: Bool = true }

pub data MaterialIndexes { name: store.Index<Text> }

pub MaterialIndexes is store.Indexes<Text, Material> {
  fn add_keys(edit self, _id: Text, material: Material) {
    @name.add_unique(unicode.name_key(material.name))
  }
}

// `held` counts the loads that are on their way as well as those that have come.
pub data Pile {
  name: Name,
  limits: Limits,
  held: Mix = Mix {},
  is_open: Bool = true,
  opened_at: Moment,
} where held.kg <= limits.capacity

pub data PileIndexes { open_name: store.Index<Text> }

pub PileIndexes is store.Indexes<Text, Pile> {
  // Sites name a pile after its bay, so a closed pile's name is free again.
  fn add_keys(edit self, _id: Text, pile: Pile) {
    if pile.is_open { @open_name.add_unique(unicode.name_key(pile.name)) }
  }
}

pub type Note = Text where it.char_count() <= 200, "Keep it to 200 characters."

pub data Offer { material_id: Text, kg: Kilograms, day: time.Date, note: Note = "" }

pub type Stage = waiting | canceled

// The row's owner is its hauler. `revision` goes up with each change, so that a decision that
// arrives late is refused even if the load has come back to the same stage.
pub data Load { offer: Offer, stage: Stage = :waiting, revision: Int = 1 }

pub data LoadIndexes { coming_from: store.Index<Text> }

pub LoadIndexes is store.Indexes<Text, Private<Load>> {
  fn add_keys(edit self, _id: Text, stored: Private<Load>) {
    load = stored.read_for_index(@coming_from)
    if load.stage is :waiting { @coming_from.add(stored.owner) }
  }
}

// Each table's key is an id.
pub type State {
  // By user id. Show these to others, and not email addresses.
  pub names: store.Table<Text, UserName> = store.Table(),
  pub materials: store.Table<Text, Material, store.InMemory, MaterialIndexes> = store.Table(),
  pub piles: store.Table<Text, Pile, store.InMemory, PileIndexes> = store.Table(),
  pub loads: store.Table<Text, Private<Load>, store.InMemory, LoadIndexes> = store.Table(),
}

pub State is store.Tables

pub const database = saved_state.Database<State>.new()

// Users sign in with an email address that they've shown is theirs. Their session is in a cookie.
pub const store_options: saved_state.Options = saved_state.Options {
  members: members.Options {
    token_transport: :cookie,
    names: :confirmed_emails,
    // So that an admin who leaves can be removed by another. Any admin can then demote or disable
    // the rest, so say that in your README.
    top_role: Role.admin.rank(),
  },
}

pub State is saved_state.Stored {
  keeps_members = true
  keeps_jobs = true
  staff_role = Role.manager.rank()  // The lowest rank for an export that takes `Staff`.

  // This runs after every change, whichever mutation, job or sign-up made it. If a rule is broken,
  // nothing is saved.
  fn rules(before: State, after: State, edit tx: saved_state.Tx) {
    // A new table won't compile until it's listed here.
    State { names, materials, piles, loads } = after
    is_manager = tx.role >= Role.manager.rank()

    only_own_name = names.all_changes(before.names, (member_id, _, _) => member_id == tx.user_id)
    tx.guard_rule("only a manager sets someone else's name", only_own_name or is_manager)

    materials_kept = is_manager or materials.all_changes(before.materials, (_, _, _) => false)
    kept_materials = tx.keeps_rule("only a manager changes the materials", materials_kept)
    proved require kept_materials

    only_contents_change = piles.all_changes(before.piles, (_, old_pile, new_pile) => {
      (some(was), some(now)) = (old_pile, new_pile) else return false
      (was.name, was.limits, was.is_open) == (now.name, now.limits, now.is_open)
    })

    kept_piles = tx.keeps_rule(
      "only a manager opens, changes or closes a pile",
      is_manager or only_contents_change,
    )
    proved require kept_piles

    only_own =
      loads.all_changes(before.loads, (_, was, now) => is_haulers_own(was, now, tx.user_id))
    kept_own = tx.keeps_rule("haulers offer and cancel only their own loads", only_own)
    proved require kept_own

    offers_stay = loads.all_changes(before.loads, (_, was, now) => keeps_offer(was, now))
    kept_offers = tx.keeps_rule("an offer is never erased or rewritten", offers_stay)
    proved require kept_offers

    in_order =
      loads.all_changes(before.loads, (_, was, now) => may_follow(stage_of(was), stage_of(now)))
    kept_order = tx.keeps_rule("a load goes through its stages in order", in_order)
    proved require kept_order
  }
}
