// What the server saves, and the rules that it follows. Rows are held in memory, and each change is
// synced to a log on disk before the reply is sent.
part history_rules
part load_rules
part role_rules
part yard_rules

import time
import unicode
import server/members
import server/private_rows { Private }
import server/saved_state
import server/store
import ../share/mix { Kilograms, Limits, Mix, Percent, Portion }
import ../share/shown_load
import ./naming
import ./roles { Role }

// A form shows the message that follows each `where`.
pub type UserName = Text
  where not it.is_blank() and it.char_count() <= 100, "Enter a name of up to 100 characters."

// The last invitation that an account was sent. The row stays once that's accepted.
pub data Invited { sender_id: Text }

pub data InvitedIndexes { sender: store.Index<Text> }

pub InvitedIndexes is store.Indexes<Text, Invited> {
  fn add_keys(edit self, _id: Text, invited: Invited) { @sender.add(invited.sender_id) }
}

pub type Name = Text
  where not unicode.trim(it).is_empty() and it.char_count() <= 40,
    "Enter a name of up to 40 characters."

// A material is never removed, since loads refer to it. One that isn't taken can't be offered.
pub data Material { name: Name, water: Percent, is_taken: Bool = true }

pub data MaterialIndexes { name: store.Index<Text> }

pub MaterialIndexes is store.Indexes<Text, Material> {
  // Older names may share a key, so it's `State.rules` that keeps new ones apart.
  fn add_keys(edit self, _id: Text, material: Material) { @name.add(naming.key(material.name)) }
}

// `held` counts the loads that are on their way as well as those that have come.
pub data Pile {
  name: Name,
  limits: Limits,
  held: Mix = Mix {},
  is_open: Bool = true,
  opened_at: Moment,
} where held.kg <= limits.capacity

pub data PileIndexes { open_name: store.Index<Text> }

pub PileIndexes is store.Indexes<Text, Pile> {
  // Sites name a pile after its bay, so a closed pile's name is free again.
  fn add_keys(edit self, _id: Text, pile: Pile) {
    if pile.is_open { @open_name.add(naming.key(pile.name)) }
  }
}

pub type Note = Text where it.char_count() <= 200, "Keep it to 200 characters."

pub data Offer { material_id: Text, kg: Kilograms, day: time.Date, note: Note = "" }

pub type Stage = shown_load.Stage

// A load's place on a pile. It has its own figures, so editing a material leaves piles as they are.
pub data Placement { pile_id: Text, portion: Portion }

// The offer's owner is the load's hauler. `revision` goes up with each change, so that a decision
// that arrives late is refused even if the load has come back to the same stage.
pub data Load {
  offer: Private<Offer>,
  stage: Stage = :waiting,
  placement: Placement? = none,
  reason: Note = "",  // why it was declined
  revision: Int = 1,
} where (placement is not none) == (stage is :accepted | :delivered)

pub data LoadIndexes {
  hauler: store.Index<Text>,
  stage: store.Index<Text>,
  waiting_from: store.Index<Text>,
  expected_at: store.Index<Text>,

  // These two keep each pile's totals on the ground, by its id.
  delivered_kg: store.Index<Text>,
  delivered_water: store.Index<Text>,
}

pub LoadIndexes is store.Indexes<Text, Load> {
  fn add_keys(edit self, _id: Text, load: Load) {
    // A load counts as on the ground of the pile that it has been delivered to, and of no other.
    claim every id: Text {
      spec is_there = load.stage is :delivered and load.placement?.pile_id == id
      @delivered_kg.has(id) == ((old @delivered_kg).has(id) or is_there)
        and @delivered_water.has(id) == ((old @delivered_water).has(id) or is_there)
    }

    @hauler.add(load.offer.owner)
    @stage.add(load.stage.name)
    if load.stage is :waiting { @waiting_from.add(load.offer.owner) }
    if load.stage is :accepted and load.placement is some(place) { @expected_at.add(place.pile_id) }
    if load.stage is :delivered and load.placement is some(Placement { pile_id, portion }) {
      @delivered_kg.add_amount(pile_id, portion.kg)
      @delivered_water.add_amount(pile_id, portion.kg * portion.water)
    }
  }
}

pub type Event =
  | opened
  | changed
  | closed
  | reopened
  | accepted
  | weighed
  | corrected
  | put_back
  | canceled

// A load that an event was about, with its figures at the time.
pub data Moved { load_id: Text, portion: Portion }

// A line in a pile's history. `held` and `limits` are as the event left them.
pub data Entry {
  at: Moment,
  user_id: Text,
  event: Event,
  moved: List<Moved>,
  held: Mix,
  limits: Limits,
}

// Each table's key is an id.
pub type State {
  // By user id. Show these to others, and not email addresses.
  pub names: store.Table<Text, UserName> = store.Table(),

  // By the invited user's id. Earlier releases didn't record theirs.
  pub invited: store.Table<Text, Invited, store.InMemory, InvitedIndexes> = store.Table(),
  pub materials: store.Table<Text, Material, store.InMemory, MaterialIndexes> = store.Table(),
  pub piles: store.Table<Text, Pile, store.InMemory, PileIndexes> = store.Table(),
  pub loads: store.Table<Text, Load, store.InMemory, LoadIndexes> = store.Table(),
  pub history: store.Table<(Text, Text), Entry> = store.Table(),  // under its pile's id
}

pub State is store.Tables

pub const database = saved_state.Database<State>.new()

// Users sign in with an email address that they've shown is theirs. Their session is in a cookie.
pub const store_options: saved_state.Options = saved_state.Options {
  members: members.Options {
    token_transport: :cookie,
    names: :confirmed_emails,
    // So that an admin who leaves can be removed by another.
    top_role: Role.admin.rank(),
  },
}

pub State is saved_state.Stored {
  keeps_members = true
  keeps_jobs = true
  staff_role = Role.manager.rank()  // The lowest rank for an export that takes `Staff`.

  // This runs after every change, whichever mutation or job made it. If a rule is broken, nothing
  // is saved.
  fn rules(before: State, after: State, edit tx: saved_state.Tx) {
    // A new table won't compile until it's listed here.
    State { names: _, invited: _, materials: _, piles: _, loads: _, history: _ } = after
    is_manager = tx.role >= Role.manager.rank()

    // Who may change what. The checks are in role_rules.stet.

    kept_names = tx.keeps_rule(
      "only a manager sets someone else's name",
      is_manager or sets_only_own_name(before, after, tx.user_id),
    )
    proved require kept_names

    kept_senders = tx.keeps_rule(
      "only a manager records an invitation, and only as their own",
      invites_as_self(before, after, tx.user_id, is_manager),
    )
    proved require kept_senders

    kept_materials = tx.keeps_rule(
      "only a manager changes the materials",
      is_manager or same_materials(before, after),
    )
    proved require kept_materials

    kept_piles = tx.keeps_rule(
      "only a manager opens, changes or closes a pile",
      is_manager or same_piles(before, after),
    )
    proved require kept_piles

    kept_own = tx.keeps_rule(
      "haulers offer and cancel only their own loads",
      are_haulers_own(before, after, tx.user_id),
    )
    proved require kept_own

    kept_decisions = tx.keeps_rule(
      "only a manager decides on a load",
      is_manager or only_offers_and_cancels(before, after),
    )
    proved require kept_decisions

    // What nobody may do, not even a manager. The checks are in yard_rules.stet and
    // load_rules.stet.

    kept_listed = tx.keeps_rule("a material is never removed", materials_stay(before, after))
    proved require kept_listed

    kept_standing = tx.keeps_rule("a pile is never removed", piles_stay(before, after))
    proved require kept_standing

    tx.guard_rule(
      "a material's new name can be read, and is no other's",
      materials_are_named_apart(before, after),
    )

    tx.guard_rule(
      "a pile is opened or renamed only with a readable name of its own",
      piles_are_named_apart(before, after),
    )

    kept_offers = tx.keeps_rule("an offer is never erased or rewritten", offers_stay(before, after))
    proved require kept_offers

    kept_order =
      tx.keeps_rule("a load goes through its stages in order", stages_follow(before, after))
    proved require kept_order

    kept_balance = tx.keeps_rule(
      "a load is accepted only if its pile ends up workable",
      accepted_loads_fit(before, after),
    )
    proved require kept_balance

    kept_place = tx.keeps_rule(
      "a load is delivered to the pile that it was accepted for",
      deliveries_stay_put(before, after),
    )
    proved require kept_place

    kept_closed =
      tx.keeps_rule("what's on a closed pile doesn't change", closed_piles_rest(before, after))
    proved require kept_closed

    // What a pile's history has to say. The checks are in history_rules.stet.

    kept_history = tx.keeps_rule("a pile's history is only added to", history_stays(before, after))
    proved require kept_history

    kept_piles_noted = tx.keeps_rule(
      "each change to a pile adds one line to its history",
      piles_gain_lines(before, after),
    )
    proved require kept_piles_noted

    kept_loads_noted =
      tx.keeps_rule("a new line names each load that moved", moved_loads_are_named(before, after))
    proved require kept_loads_noted

    kept_figures = tx.keeps_rule(
      "a new line has its pile's true figures",
      lines_have_true_figures(before, after),
    )
    proved require kept_figures

    kept_events =
      tx.keeps_rule("a new line tells what happened", lines_tell_what_happened(before, after))
    proved require kept_events

    kept_signed = tx.keeps_rule(
      "a new line says who made the change, and when",
      lines_are_signed(before, after, tx.user_id, tx.now),
    )
    proved require kept_signed
  }

  // These are proved too, and a new release tests them on the rows that it starts with.
  fn invariants(before: State, after: State, edit checks: saved_state.Checks) {
    weights_add_up = after.loads.totals_match(
      before.loads,
      key: load => load.placement?.pile_id else "",
      amount: load => placed_kg(load),
      totals: after.piles,
      totals_before: before.piles,
      total: pile => pile.held.kg,
    )
    kept_weights = checks.keeps_rule("a pile weighs what its loads do", weights_add_up)
    proved require kept_weights

    water_adds_up = after.loads.totals_match(
      before.loads,
      key: load => load.placement?.pile_id else "",
      amount: load => placed_water(load),
      totals: after.piles,
      totals_before: before.piles,
      total: pile => pile.held.water,
    )
    kept_water = checks.keeps_rule("a pile has the water that its loads do", water_adds_up)
    proved require kept_water

    // A load can't be taken off a closed pile, so its hauler could no longer cancel it. Ruling that
    // out takes two rules, since it could come from saving a load or from closing a pile.
    sent_to_open = after.loads.all_changes(before.loads, (_, _, now) => not after.strands(now))
    kept_open = checks.keeps_rule("a load is only on its way to an open pile", sent_to_open)
    proved require kept_open

    none_expected = after.piles.all_changes(before.piles, (id, _, now) => {
      now?.is_open == true or after.loads.count_by(it => it.expected_at, id) == 0
    })

    kept_expected =
      checks.keeps_rule("a pile isn't closed while a load is on its way", none_expected)
    proved require kept_expected

    // Those two are enough for every load, and so the index misses none.
    proved require if before.strands_no_load() and checks.have_passed() { after.strands_no_load() }
  }
}
