// What `forecast` claims, and why it's so.
part of recovery

spec fn portions(loads: [Coming]) -> [Portion] { loads.map(it => it.portion) }

spec fn due_before(day: time.Date, loads: [Coming]) -> [Portion] {
  portions(loads.filter(it => it.day < day))
}

spec fn due_by(day: time.Date, loads: [Coming]) -> [Portion] {
  portions(loads.filter(it => it.day <= day))
}

spec fn weight(loads: [Portion]) -> Int { loads.sum(it => Int(it.kg)) }
spec fn water(loads: [Portion]) -> Int { loads.sum(it => it.kg * it.water) }

// The heap is in range once both of these lists have been added to the ground.
spec fn is_in_range(ground: Mix, limits: Limits, seen: [Portion], unseen: [Portion]) -> Bool {
  kg = ground.kg + weight(seen) + weight(unseen)
  limits.driest * kg <= ground.water + water(seen) + water(unseen) <= limits.wettest * kg
}

// The heap is out of range as `day` begins, and in range as that day and every later one ends.
spec fn is_back_for_good(
  day: time.Date,
  ground: Mix,
  limits: Limits,
  coming: [Coming],
  others: [Coming],
) -> Bool {
  opaque
  not is_in_range(ground, limits, due_before(day, coming), due_before(day, others))
    and every later: time.Date {
      later < day or is_in_range(ground, limits, due_by(later, coming), due_by(later, others))
    }
}

// ## The proof
// It counts the water that's over a given percentage, since that adds up load by load.

spec fn above(heap: Mix, percent: Int) -> Int { heap.water - percent * heap.kg }

spec fn excess(loads: [Portion], percent: Int) -> Int { water(loads) - percent * weight(loads) }

// The most and the least that any part of `loads` can add.
spec fn most(loads: [Portion], percent: Int) -> Int {
  excess(loads.filter(it => it.water > percent), percent)
}

spec fn least(loads: [Portion], percent: Int) -> Int {
  excess(loads.filter(it => it.water < percent), percent)
}

spec fn surely_in(ground: Mix, limits: Limits, seen: [Portion], hidden: [Portion]) -> Bool {
  opaque
  Limits { driest, wettest, .. } = limits
  above(ground, wettest) + excess(seen, wettest) + most(hidden, wettest) <= 0
    and above(ground, driest) + excess(seen, driest) + least(hidden, driest) >= 0
}

spec fn surely_out(ground: Mix, limits: Limits, seen: [Portion], hidden: [Portion]) -> Bool {
  opaque
  Limits { driest, wettest, .. } = limits
  above(ground, wettest) + excess(seen, wettest) + least(hidden, wettest) > 0
    or above(ground, driest) + excess(seen, driest) + most(hidden, driest) < 0
}

proof fn any_part(loads: [Coming], has_come: fn(Coming) -> Bool, percent: Int) {
  claim least(portions(loads), percent)
    <= excess(portions(loads.filter(has_come)), percent)
    <= most(portions(loads), percent)

  first = loads.first() else return
  any_part(loads[1..], has_come, percent)
  spec gain = first.portion.kg * first.portion.water - percent * first.portion.kg
  prove (gain > 0) == (first.portion.water > percent)
    and (gain < 0) == (first.portion.water < percent)
  prove identical(portions(loads), [first.portion] + portions(loads[1..]))
  prove most(portions(loads), percent) == most(portions(loads[1..]), percent) + max(gain, 0)
  prove least(portions(loads), percent) == least(portions(loads[1..]), percent) + min(gain, 0)
  prove identical(loads, [first] + loads[1..])
  spec rest = portions(loads[1..].filter(has_come))
  prove identical(
    portions(loads.filter(has_come)),
    if has_come(first) { [first.portion] + rest } else { rest },
  )
  prove excess(portions(loads.filter(has_come)), percent)
    == excess(portions(loads[1..].filter(has_come)), percent)
      + (if has_come(first) { gain } else { 0 })
}

// Nothing is due before the first load's day.
proof fn begins_as_it_is(coming: [Coming]) {
  claim coming.is_empty() or any first in coming { due_before(first.day, coming).is_empty() }

  if coming.min_by(it => it.day) is some(first) {
    prove coming.filter(it => it.day < first.day).is_empty()
  }
}

// The heap ends a day as it begins the next on which anything is due, if there is one.
proof fn ends_as_next_begins(day: time.Date, coming: [Coming]) {
  claim identical(due_by(day, coming), portions(coming)) or any next in coming {
    day < next.day and identical(due_by(day, coming), due_before(next.day, coming))
  }

  if coming.filter(it => day < it.day).min_by(it => it.day) is some(next) {
    filter_same(coming, it => it.day <= day, it => it.day < next.day)
  }
}

proof fn back_for_good(
  day: time.Date,
  ground: Mix,
  limits: Limits,
  coming: [Coming],
  others: [Coming],
) {
  spec hidden = portions(others)
  claim if surely_out(ground, limits, due_before(day, coming), hidden)
      and surely_in(ground, limits, portions(coming), hidden)
      and every load in coming {
        load.day <= day or surely_in(ground, limits, due_before(load.day, coming), hidden)
      } {
    is_back_for_good(day, ground, limits, coming, others)
  }

  any_part(others, it => it.day < day, limits.wettest)
  any_part(others, it => it.day < day, limits.driest)
  prove every later: time.Date {
    if surely_in(ground, limits, due_by(later, coming), hidden) {
      is_in_range(ground, limits, due_by(later, coming), due_by(later, others))
    }
  } by {
    any_part(others, it => it.day <= later, limits.wettest)
    any_part(others, it => it.day <= later, limits.driest)
  }

  prove every later: time.Date {
    identical(due_by(later, coming), portions(coming)) or any next in coming {
      later < next.day and identical(due_by(later, coming), due_before(next.day, coming))
    }
  } by {
    ends_as_next_begins(later, coming)
  }
}
