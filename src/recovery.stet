// When a heap that's out of range should be back in it.
import time
import server/backend { User }
import ../share/ground { mark }
import ../share/mix { Limits, Mix, Portion }
import ./access
import ./loads
import ./piles
import ./state { State }

// A load on its way, at the figures that it was accepted at.
pub data Coming { day: time.Date, portion: Portion }

pub type Forecast = back_on(time.Date) | stays_out

// What the user may be told of each marked pile, by its id.
export query forecasts(user: User, db: State) -> Map<Text, Forecast> {
  var told = Map<Text, Forecast>()
  for pile in piles.open_piles(db) {
    if mark(pile.held, pile.ground, pile.limits) is none { continue }
    expected = access.expected_at(db, user, pile.id)
    coming =
      expected.visible.map(it => Coming { day: it.offer.day, portion: loads.portion_of(db, it) })
    if forecast(pile.ground, pile.limits, coming, expected.hidden) is some(found) {
      told[pile.id] = found
    }
  }

  told
}

// `hidden` are on their way too, but the reader may not learn their days, so this isn't given them.
// Gives none if there's no telling without those, or if the heap is never out of range.
pub fn forecast(
  ground: Mix,
  limits: Limits,
  coming: [Coming],
  hidden: [Portion] = [],
) -> Forecast? {
  known = ground.plus_all(coming.map(it => it.portion))
  if known.plus_all(hidden).imbalance(limits) is not none { return :stays_out }
  if not is_surely_in(known, limits, hidden) { return none }

  // The heap ends up in range, so it's back for good on the last day that it begins out of range.
  var last: time.Date? = none
  for day in Set.of(coming.map(it => it.day)) {
    if last is some(later) and day < later { continue }
    if not is_surely_in(heap_before(day, ground, coming), limits, hidden) { last = day }
  }

  day = try last
  if is_surely_out(heap_before(day, ground, coming), limits, hidden) { :back_on(day) } else { none }
}

fn heap_before(day: time.Date, ground: Mix, coming: [Coming]) -> Mix {
  ground.plus_all(coming.filter(it => it.day < day).map(it => it.portion))
}

// The heap is in range whichever of `hidden` have come, even just the wet ones or just the dry
// ones.
fn is_surely_in(heap: Mix, limits: Limits, hidden: [Portion]) -> Bool {
  at_wettest = heap.plus_all(hidden.filter(it => it.water > limits.wettest))
  at_driest = heap.plus_all(hidden.filter(it => it.water < limits.driest))
  at_wettest.imbalance(limits) != :too_wet and at_driest.imbalance(limits) != :too_dry
}

// It's too wet even with all of `hidden` that would help, or too dry even with all that would.
fn is_surely_out(heap: Mix, limits: Limits, hidden: [Portion]) -> Bool {
  dried = heap.plus_all(hidden.filter(it => it.water < limits.wettest))
  wetted = heap.plus_all(hidden.filter(it => it.water > limits.driest))
  dried.imbalance(limits) == :too_wet or wetted.imbalance(limits) == :too_dry
}
