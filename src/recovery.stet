// When a heap that's out of range should be back in it.
import time
import ../share/mix { Limits, Mix, Portion }

// A load on its way, at the figures that it was accepted at.
pub data Coming { day: time.Date, portion: Portion }

pub type Forecast = back_on(time.Date) | stays_out

// Gives none if the heap is in range now, and no day leaves it out of range.
pub fn forecast(ground: Mix, limits: Limits, coming: [Coming]) -> Forecast? {
  if ground.plus_all(coming.map(it => it.portion)).imbalance(limits) is not none {
    return :stays_out
  }

  // The heap ends up in range, so it's back for good on the last day that it begins out of range.
  var last: time.Date? = none
  for day in Set.of(coming.map(it => it.day)) {
    if last is some(later) and day < later { continue }
    if heap_before(day, ground, coming).imbalance(limits) is not none { last = day }
  }

  :back_on(try last)
}

fn heap_before(day: time.Date, ground: Mix, coming: [Coming]) -> Mix {
  ground.plus_all(coming.filter(it => it.day < day).map(it => it.portion))
}
