// A load as the page shows it, and what its hauler can do: offer it, and cancel it.
import calls { Seen }
import time
import server/backend { After, Now, Tx, User }
import server/private_rows { Private }
import server/rate
import ../share/mix { Portion }
import ../share/shown_load
import ./access { Found }
import ./account
import ./ledger
import ./state { State }

pub type Load = shown_load.Load
pub type Offer = state.Offer
pub type Stage = shown_load.Stage

pub fn shown(db: State, found: Found) -> Load {
  Found { id, load, offer } = found
  Load {
    id,
    revision: load.revision,
    hauler: account.name_of(db, load.offer.owner),
    material: access.material(db, offer.material_id).name,
    portion: portion_of(db, found),
    offered_kg: offer.kg,
    day: offer.day,
    note: offer.note,
    stage: load.stage,
    reason: load.reason,
    pile_id: load.placement?.pile_id,
    pile: if load.placement is some(place) { access.pile(db, place.pile_id).name } else { "" },
  }
}

// Until a load has a place on a pile, it follows its material's water content.
pub fn portion_of(db: State, found: Found) -> Portion {
  Found { load, offer, .. } = found
  if load.placement is some(place) { return place.portion }
  Portion { kg: offer.kg, water: access.material(db, offer.material_id).water }
}

// Returns the saved load, if it's at one of these stages and is still as the user saw it.
pub fn to_decide(db: State, user: User, seen: Seen<Load>, stages: [Stage]) -> Found {
  found = at_stage(db, user, seen.value.id, stages)
  seen.check_unchanged(shown(db, found))
  found
}

// The same for a load that's to be canceled or put back.
pub fn to_withdraw(db: State, user: User, seen: Seen<Load>, stages: [Stage]) -> Found {
  found = at_stage(db, user, seen.value.id, stages)
  Seen.of(seen.value.without_pile_name()).check_unchanged(shown(db, found).without_pile_name())
  found
}

fn at_stage(db: State, user: User, id: Str, stages: [Stage]) -> Found {
  found = access.load(db, user, id)
  if not stages.has(found.load.stage) { fail calls.invalid(wrong_stage(found.load.stage)) }
  found
}

table wrong_stage(stage: Stage) -> Str {
  :waiting   => "That load is waiting, and has no place on a pile."
  :accepted  => "That load has already been accepted."
  :delivered => "That load has already been delivered."
  :declined  => "That load has been declined."
  :canceled  => "That load has been canceled by its hauler."
}

// The user's loads that are still to come, soonest first. One that was declined is listed until a
// week after its day, so that they hear of it.
export query mine(user: User, db: State, now: Now) -> List<Load> {
  last_week = time.date(now - 24h * 7)
  access.own_loads(db, user)
    .filter(
      it => it.load.stage is :waiting | :accepted
        or (it.load.stage is :declined and it.offer.day >= last_week)
    )
    .map(found => shown(db, found))
    .sorted_by(load => load.day)
}

// These keep one account from burying the queue, and from filling the book with canceled loads,
// which are never erased.
const most_waiting = 25
const daily_offers = rate.Rate { name: "offers", n: 500, per: 24h }

// Counting offers needs a port, which a transaction can't use, so NewLoad's `save` is the change.
export mutation offer(user: User, offer: Offer) -> After<NewLoad, Text> {
  claim if succeeds { result.value.offer == offer }

  if not access.is_manager(user) and not rate.spend(daily_offers, user.id, 1) {
    fail calls.invalid("You can't make more than {daily_offers.n} offers in a day.")
  }

  After(NewLoad { offer })
}

data NewLoad { offer: Offer }

NewLoad is backend.Change {
  fn save(self, _: User, edit db: State, edit tx: Tx) -> Text {
    claim if succeeds {
      db.loads.row(result)?.offer == Private(old tx.user_id, @offer)
    }

    claim if succeeds { db.materials.row(@offer.material_id)?.is_taken == true }
    claim if succeeds { db.loads.differs_only_at(old db.loads, result) }

    material = access.material(db, @offer.material_id)
    if not material.is_taken {
      fail calls.invalid("The site isn't taking {material.name} just now.", field: "material_id")
    }

    check_day(@offer.day, tx.now)
    if db.loads.count_by(it => it.waiting_from, tx.user_id) >= most_waiting {
      fail calls.invalid(
        "You have {most_waiting} loads waiting already. Cancel one, or wait for an answer."
      )
    }

    id = tx.new_id()
    db.loads.insert(id, state.Load { offer: Private(tx.user_id, @offer) })
    id
  }
}

// The server doesn't know the hauler's time zone, so a day has passed once it's over everywhere.
fn check_day(day: time.Date, now: Moment) {
  if day < time.date(now - 12h) { fail calls.invalid("That day has passed.", field: "day") }
  if day > time.date(now + 24h * 366) {
    fail calls.invalid("Choose a day within the next year.", field: "day")
  }
}

// A load that isn't coming can't be made to, so this goes through even if it unbalances a pile.
export mutation cancel(user: User, edit db: State, edit tx: Tx, seen: Seen<Load>) {
  // Nothing that has become of a load's pile or material can take away its hauler's right to
  // cancel.
  claim if (old db).strands_no_load() and user.id == old tx.user_id {
    succeeds == may_cancel(old db, user, seen.value)
  }

  claim if succeeds { db.loads.row(seen.value.id)?.stage == :canceled }
  claim if succeeds { db.loads.differs_only_at(old db.loads, seen.value.id) }

  // The refusal tells a hauler nothing about someone else's load, however well they've guessed.
  claim if user.role == 0 and (old db).loads.row(seen.value.id)?.offer.owner != user.id {
    fails calls.CallError(refusal) and refusal == calls.not_found("There's no such load.")
  }

  found = to_withdraw(db, user, seen, [:waiting, :accepted])
  access.check_is_hauler(tx, found)
  ledger.withdraw(edit db, edit tx, found, stage: :canceled, event: :canceled)
}

// The load is the user's own, is still to come, and is as their screen shows it.
spec fn may_cancel(db: State, user: User, seen: Load) -> Bool {
  db.loads.row(seen.id)?.offer.owner == user.id
    and is_current_but_for_pile_name(db, user, seen, [:waiting, :accepted])
}

// The saved load is at one of these stages, and a fresh screen would show it to the user as `seen`.
pub spec fn is_current(db: State, user: User, seen: Load, stages: [Stage]) -> Bool {
  stored = db.loads.row(seen.id) else return false
  found = access.read_load(user, seen.id, stored) else return false
  current = shown(db, found) catch _ { return false }
  stages.has(stored.stage) and current == seen
}

// This doesn't use `without_pile_name`, so that a slip there can't get past the claims.
pub spec fn is_current_but_for_pile_name(
  db: State,
  user: User,
  seen: Load,
  stages: [Stage],
) -> Bool {
  place = db.loads.row(seen.id)?.placement
  pile: Text = if place is some(it) { db.piles.row(it.pile_id)?.name else "" } else { "" }
  is_current(db, user, Load { ..seen, pile }, stages)
}
