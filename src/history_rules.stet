// What `State.rules` asks of a pile's history. It works out what happened from the rows before and
// after a change, so it doesn't take a mutation's word for that.
part of state

// ## Nothing is left out

fn history_stays(before: State, after: State) -> Bool {
  after.history.all_old_rows(before.history, _ => false)
}

fn piles_gain_lines(before: State, after: State) -> Bool {
  after.piles.all_changes(before.piles, (id, _, _) => {
    after.history.count_under(id) == before.history.count_under(id) + 1
  })
}

// A load that weighs just what was offered leaves its pile as it was, and still needs a line.
fn moved_loads_are_named(before: State, after: State) -> Bool {
  after.loads.all_changes(before.loads, (id, was, now) => {
    place = last_place(was, now) else return true
    is_in_new_line(before, after, place.pile_id, id)
  })
}

// `all_changes` is the way to visit just the new lines, so this says that not all of them omit it.
fn is_in_new_line(before: State, after: State, pile_id: Str, load_id: Str) -> Bool {
  not after.history.all_changes(before.history, (key, _, now) => {
    line = now else return true
    key.0 != pile_id or line.moved.all(moved => moved.load_id != load_id)
  })
}

// Where a load is after a change, or else where it was taken from.
fn last_place(was: Load?, now: Load?) -> Placement? { now?.placement else was?.placement }

// ## Nothing is made up

fn lines_are_signed(before: State, after: State, user_id: Str, at: Moment) -> Bool {
  after.history.all_changes(
    before.history,
    (_, _, now) => now?.user_id == user_id and now?.at == at,
  )
}

fn lines_have_true_figures(before: State, after: State) -> Bool {
  after.history.all_changes(before.history, (key, _, now) => {
    (some(line), some(pile)) = (now, after.piles.get(key.0)) else return false
    (line.held, line.limits) == (pile.held, pile.limits)
  })
}

fn lines_tell_what_happened(before: State, after: State) -> Bool {
  after.history.all_changes(
    before.history,
    (key, _, now) => now is some(line) and tells_what_happened(before, after, key.0, line),
  )
}

fn tells_what_happened(before: State, after: State, pile_id: Str, line: Entry) -> Bool {
  (old_pile, pile) = (before.piles.get(pile_id), after.piles.get(pile_id))

  // A change has only one line, so one that says something else mustn't hide new settings.
  same_settings = old_pile?.name == pile?.name and old_pile?.limits == pile?.limits
  if line.event is not :opened | :changed and not same_settings { return false }

  if line.moved.is_empty() {
    return old_pile != pile and pile_event(old_pile?.is_open, pile?.is_open) == line.event
  }

  old_pile?.is_open == pile?.is_open and line.moved.all(moved => {
    (was, now) = (before.loads.get(moved.load_id), after.loads.get(moved.load_id))
    was != now
      and load_event(was?.stage, now?.stage) == line.event
      and last_place(was, now) == Placement { pile_id, portion: moved.portion }
      and line.moved.count(other => other.load_id == moved.load_id) == 1
  })
}

table pile_event(was_open: Bool?, is_open: Bool?) -> Event? {
  none        | some(true)  => :opened
  some(true)  | some(true)  => :changed
  some(true)  | some(false) => :closed
  some(false) | some(true)  => :reopened
  _           | _           => none
}

table load_event(earlier: Stage?, later: Stage?) -> Event? {
  some(:waiting)   | some(:accepted)  => :accepted
  some(:accepted)  | some(:delivered) => :weighed
  some(:delivered) | some(:delivered) => :corrected
  some(:accepted)  | some(:waiting)   => :put_back
  some(:delivered) | some(:waiting)   => :put_back
  some(:accepted)  | some(:canceled)  => :canceled
  _                | _                => none
}
