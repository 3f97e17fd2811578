// When a heap that's out of range should be back in it.
part recovery_proof

import time
import server/backend { User }
import ../share/ground { mark }
import ../share/mix { Limits, Mix, Portion }
import ./access
import ./loads
import ./piles
import ./state { State }

// A load on its way, at the figures that it was accepted at.
pub data Coming { day: time.Date, portion: Portion }

pub type Forecast = back_on(time.Date) | stays_out

// What the user may be told of each marked pile, by its id.
export query forecasts(user: User, db: State) -> Map<Text, Forecast> {
  var told = Map<Text, Forecast>()
  for pile in piles.open_piles(db) {
    if mark(pile.held, pile.ground, pile.limits) is none { continue }
    expected = access.expected_at(db, user, pile.id)
    coming =
      expected.visible.map(it => Coming { day: it.offer.day, portion: loads.portion_of(db, it) })
    if forecast(pile.ground, pile.limits, coming, expected.hidden) is some(found) {
      told[pile.id] = found
    }
  }

  told
}

// `hidden` are on their way too, but the reader may not learn their days, so this isn't given them.
// Gives none if there's no telling without those, or if the heap is never out of range.
pub fn forecast(
  ground: Mix,
  limits: Limits,
  coming: [Coming],
  hidden: [Portion] = [],
) -> Forecast? {
  require ground.kg >= 0
  claim (result == :stays_out) == not is_in_range(ground, limits, portions(coming), hidden)

  // The day is right whichever days the hidden loads are for, so it's the one that a manager reads.
  claim if result is some(:back_on(day)) {
    every others: List<Coming> {
      if portions(others) == hidden { is_back_for_good(day, ground, limits, coming, others) }
    }
  }

  // Nobody is given a day that isn't of a load that they can see, and no manager is left guessing.
  claim if result is some(:back_on(day)) {
    any load in coming { load.day == day }
  }

  claim if hidden.is_empty() and not is_in_range(ground, limits, [], []) { result is not none }

  known = ground.plus_all(coming.map(it => it.portion))
  if known.plus_all(hidden).imbalance(limits) is not none { return :stays_out }
  if not is_surely_in(known, limits, hidden) { return none }

  // The heap ends up in range, so it's back for good on the last day that it begins out of range.
  var last: time.Date? = none
  days = Set.of(coming.map(it => it.day))
  prove every load in coming { days.has(load.day) }
  prove surely_in(ground, limits, portions(coming), hidden)
  for day in days {
    invariant if last is some(found) {
      days.has(found) and not surely_in(ground, limits, due_before(found, coming), hidden)
    }

    invariant every tried in days {
      _rest.has(tried)
        or (last is some(found) and tried <= found)
        or surely_in(ground, limits, due_before(tried, coming), hidden)
    }

    if last is some(later) and day < later { continue }
    if not is_surely_in(heap_before(day, ground, coming), limits, hidden) { last = day }
  }

  prove every load in coming {
    (last is some(found) and load.day <= found)
      or surely_in(ground, limits, due_before(load.day, coming), hidden)
  }

  prove if last is none { surely_in(ground, limits, [], hidden) } by { begins_as_it_is(coming) }
  day = try last
  if not is_surely_out(heap_before(day, ground, coming), limits, hidden) { return none }
  prove every others: List<Coming> {
    if portions(others) == hidden { is_back_for_good(day, ground, limits, coming, others) }
  } by {
    back_for_good(day, ground, limits, coming, others)
  }

  :back_on(day)
}

fn heap_before(day: time.Date, ground: Mix, coming: [Coming]) -> Mix {
  claim result.kg >= ground.kg
  claim every percent: Int {
    above(result, percent) == above(ground, percent) + excess(due_before(day, coming), percent)
  }

  ground.plus_all(coming.filter(it => it.day < day).map(it => it.portion))
}

// It's in range whichever of `hidden` have come, even just the wet ones or just the dry ones.
fn is_surely_in(heap: Mix, limits: Limits, hidden: [Portion]) -> Bool {
  require heap.kg >= 0
  claim result
    == (above(heap, limits.wettest) + most(hidden, limits.wettest) <= 0
      and above(heap, limits.driest) + least(hidden, limits.driest) >= 0)

  at_wettest = heap.plus_all(hidden.filter(it => it.water > limits.wettest))
  at_driest = heap.plus_all(hidden.filter(it => it.water < limits.driest))
  at_wettest.imbalance(limits) != :too_wet and at_driest.imbalance(limits) != :too_dry
}

// It's too wet even with all of `hidden` that would help, or too dry even with all that would.
fn is_surely_out(heap: Mix, limits: Limits, hidden: [Portion]) -> Bool {
  require heap.kg >= 0
  claim result
    == (above(heap, limits.wettest) + least(hidden, limits.wettest) > 0
      or above(heap, limits.driest) + most(hidden, limits.driest) < 0)

  dried = heap.plus_all(hidden.filter(it => it.water < limits.wettest))
  wetted = heap.plus_all(hidden.filter(it => it.water > limits.driest))
  dried.imbalance(limits) == :too_wet or wetted.imbalance(limits) == :too_dry
}
