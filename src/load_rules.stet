// What `State.rules` asks of each load that a change adds, edits or removes. `was` is none for one
// that's added, and `now` for one that's removed.
part of state

// The rules have to look inside every hauler's loads. main.stet claims that nothing else calls
// this.
fn opened(stored: Private<Load>) -> Load {
  stored.read(private_rows.read_as(stored.owner)) else never
}

fn stage_of(stored: Private<Load>?) -> Stage? { opened(try stored).stage }

// Offering and canceling are for the load's own hauler.
fn is_haulers_own(was: Private<Load>?, now: Private<Load>?, user_id: Str) -> Bool {
  if was is none or stage_of(now) == :canceled { now?.owner == user_id } else { true }
}

fn keeps_offer(was: Private<Load>?, now: Private<Load>?) -> Bool {
  earlier = was else return true
  later = now else return false
  later.owner == earlier.owner and opened(later).offer == opened(earlier).offer
}

table may_follow(earlier: Stage?, later: Stage?) -> Bool {
  none           | some(:waiting)  => true
  some(:waiting) | some(:canceled) => true
  _              | _               => false
}
