// What `State.rules` asks about who made a change.
part of state

fn sets_only_own_name(before: State, after: State, user_id: Str) -> Bool {
  after.names.all_changes(before.names, (member_id, _, _) => member_id == user_id)
}

fn invites_as_self(before: State, after: State, user_id: Str, is_manager: Bool) -> Bool {
  after.invited.all_changes(
    before.invited,
    (_, _, now) => is_manager and (now is none or now?.sender_id == user_id),
  )
}

fn same_materials(before: State, after: State) -> Bool {
  after.materials.all_changes(before.materials, (_, _, _) => false)
}

// What a pile holds may still change, as when a hauler cancels.
fn same_piles(before: State, after: State) -> Bool {
  after.piles.all_changes(before.piles, (_, old_pile, new_pile) => {
    (some(was), some(now)) = (old_pile, new_pile) else return false
    (was.name, was.limits, was.is_open) == (now.name, now.limits, now.is_open)
  })
}

// Offering and canceling are for the load's own hauler.
fn are_haulers_own(before: State, after: State, user_id: Str) -> Bool {
  after.loads.all_changes(before.loads, (_, was, now) => {
    if is_offer_or_cancel(was, now) { now?.offer.owner == user_id } else { true }
  })
}

fn only_offers_and_cancels(before: State, after: State) -> Bool {
  after.loads.all_changes(before.loads, (_, was, now) => is_offer_or_cancel(was, now))
}

fn is_offer_or_cancel(was: Load?, now: Load?) -> Bool { was is none or now?.stage == :canceled }
