import random
import ../share/mix { Kilograms, Percent }

const limits = Limits { capacity: 2_000, driest: 50, wettest: 60 }
const scraps = Mix { kg: 400, water: 32_000 }

fn march(day: Int) -> time.Date { time.Date.of(2027, 3, day) else panic("no such day") }

fn due(day: Int, kg: Kilograms, water: Percent) -> Coming {
  Coming { day: march(day), portion: Portion { kg, water } }
}

test "both ends of the range count, and a hundredth of a kilogram of water more doesn't" {
  (water, day) = each((19_999, 9), (20_000, 4), (24_000, 4), (24_001, 9))
  coming = [due(9, 1_000, 55), due(4, 100, 0)]
  expect forecast(Mix { kg: 300, water }, limits, coming) == :back_on(march(day))
}

test "a day that leaves the heap in range doesn't count if a later one overshoots" {
  coming = [due(2, 300, 20), due(3, 300, 20)]
  expect forecast(scraps, limits, coming) == :stays_out
  expect forecast(scraps, limits, coming + [due(8, 400, 80)]) == :back_on(march(8))
}

test "days are put in order across months and years" {
  (late, early) = (time.Date.of(2028, 1, 2) else never, time.Date.of(2027, 12, 31) else never)
  coming = [late, early].map(day => Coming { day, portion: Portion { kg: 150, water: 20 } })
  expect forecast(scraps, limits, coming) == :back_on(late)
}

test "with nothing on its way, a heap stays as it is" {
  expect forecast(scraps, limits, []) == :stays_out
  expect forecast(Mix {}, limits, []) is none
}

// The ticket's rule, followed through every day of March.
pub fn day_by_day(ground: Mix, coming: [Coming]) -> Forecast {
  var kg = ground.kg, water = ground.water, since: time.Date? = none
  for day in march(1).through(march(31)) {
    for load in coming {
      if load.day != day { continue }
      kg += load.portion.kg
      water += load.portion.kg * load.portion.water
    }

    since = if 50.0 <= F64(water) / F64(kg) <= 60.0 { since else day } else { none }
  }

  if since is some(day) { :back_on(day) } else { :stays_out }
}

// Round weights on few days make ties, and heaps at the very ends of the range.
fn drawn(edit dice: random.Rng) -> Coming {
  due(2 + dice.below(4), 100 * (1 + dice.below(4)), [20, 55, 80][dice.below(3)])
}

test "the day is the one that's found by going through the calendar" {
  var dice = random.new(each(0..20))
  for _ in 0..200 {
    ground = Mix {}.plus(Portion { kg: 100 * (1 + dice.below(4)), water: [20, 80][dice.below(2)] })
    coming = List.filled_by(dice.below(7), _ => drawn(edit dice))
    expect forecast(ground, limits, coming) == day_by_day(ground, coming)
  }
}
