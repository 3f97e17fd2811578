// Finds the waiting loads that work only together. A load is known here by its place in the queue.
import ../share/mix { is_workable, Portion }
import ./piles { Pile }

pub fn only_together(pile: Pile, a: Portion, b: Portion) -> Bool {
  spec kg = pile.held.kg
  spec water = pile.held.water
  claim result
    == (is_workable(pile.limits, kg + a.kg + b.kg, water + a.kg * a.water + b.kg * b.water)
      and not is_workable(pile.limits, kg + a.kg, water + a.kg * a.water)
      and not is_workable(pile.limits, kg + b.kg, water + b.kg * b.water))

  Pile { held, limits, .. } = pile
  held.plus(a).problem(limits) is not none
    and held.plus(b).problem(limits) is not none
    and held.plus(a).plus(b).problem(limits) is none
}

fn are_pair(open: [Pile], queue: [Portion], first: Size, second: Size) -> Bool {
  require first < queue.size and second < queue.size
  claim result
    == (first != second and any pile in open { only_together(pile, queue[first], queue[second]) })

  first != second and open.any(pile => only_together(pile, queue[first], queue[second]))
}

// Ten wet loads and ten dry ones can make a hundred pairs, which nobody wants to read. So this
// gives each load one partner, starting with the load that has waited longest.
pub fn find(open: [Pile], queue: [Portion]) -> List<(Size, Size)> {
  claim every pair in result {
    pair.0 < queue.size and pair.1 < queue.size and are_pair(open, queue, pair.0, pair.1)
  }

  // No load that has a partner is overlooked.
  claim every load in 0..queue.size {
    if has_partner(open, queue, load) { is_in_pair(result, load) }
  }

  var pairs = List<(Size, Size)>(), paired = Set<Int>()
  for load in 0..queue.size {
    invariant every listed in paired { is_in_pair(pairs, listed) }
    invariant every earlier in 0..load {
      if has_partner(open, queue, earlier) { paired.has(earlier) }
    }

    if paired.has(load) { continue }
    partner = partner_for(open, queue, load, paired) else continue
    pairs.push((load, partner))
    _ = paired.add(load)
    _ = paired.add(partner)
  }

  pairs
}

spec fn has_partner(open: [Pile], queue: [Portion], load: Size) -> Bool {
  load < queue.size and any other in 0..queue.size { are_pair(open, queue, load, other) }
}

spec fn is_in_pair(pairs: [(Size, Size)], load: Int) -> Bool {
  any pair in pairs { pair.0 == load or pair.1 == load }
}

// Picks the partner that has waited longest, preferring one that isn't in a pair yet.
fn partner_for(open: [Pile], queue: [Portion], load: Size, paired: Set<Int>) -> Size? {
  require load < queue.size
  claim if result is some(other) {
    other < queue.size and are_pair(open, queue, load, other)
  } else {
    not has_partner(open, queue, load)
  }

  var fallback: Size? = none
  for other in 0..queue.size {
    if not are_pair(open, queue, load, other) { continue }
    if not paired.has(other) { return other }
    if fallback is none { fallback = other }
  }

  fallback
}
