// Finds a group of waiting loads for a pile. A load is known here by its place in the queue.
import ../share/mix { is_workable, largest_group, Mix, Portion, smallest_group }
import ./piles { Pile }

// Every choice of these is tried, so each one more would double the work.
const most_dry = 8

// Some loads, in queue order, and the mix that they'd bring a pile to.
data Candidate { places: List<Size>, after: Mix }

// Gives the heaviest candidate that the pile would accept, in queue order. NOTES.md has the rule.
pub fn suggest(pile: Pile, queue: [Portion]) -> List<Size>? {
  claim if result is some(group) { would_accept(pile, queue, group) }

  (wet, dry) = wet_and_dry(pile, queue)
  var best: Candidate? = none
  for choice in 0..(1 << dry.size) {
    candidate = topped_up(pile, queue, chosen(dry, choice), wet)
    if candidate.places.size < smallest_group { continue }
    if candidate.after.problem(pile.limits) is not none { continue }
    if best is some(earlier) and not candidate.beats(earlier) { continue }
    best = candidate
  }

  best?.places
}

// These are 3 to 30 different loads, in queue order, and the pile is workable with all of them.
spec fn would_accept(pile: Pile, queue: [Portion], group: [Size]) -> Bool {
  3 <= group.size <= 30
    and in_order(queue, group)
    and is_workable(
      pile.limits,
      pile.held.kg + group.sum(place => Int(queue[place].kg)),
      pile.held.water + group.sum(place => queue[place].kg * queue[place].water),
    )
}

spec fn in_order(queue: [Portion], places: [Size]) -> Bool {
  is_rising(places) and every place in places { place < queue.size }
}

spec fn is_rising(places: [Size]) -> Bool {
  every j in 0..places.size {
    every i in 0..j { places[i] < places[j] }
  }
}

fn wet_and_dry(pile: Pile, queue: [Portion]) -> (List<Size>, List<Size>) {
  claim in_order(queue, result.0) and in_order(queue, result.1) and result.1.size <= most_dry
  claim every place in result.0 { queue[place].water > pile.limits.wettest }
  claim every place in result.1 { queue[place].water <= pile.limits.wettest }

  var wet = List<Size>(), dry = List<Size>()
  for place, load in queue {
    if pile.held.kg + load.kg > pile.limits.capacity { continue }
    if load.water > pile.limits.wettest {
      wet.push(place)
    } else if dry.size < most_dry {
      dry.push(place)
    }
  }

  (wet, dry)
}

// `choice` has a bit for each of the dry loads.
fn chosen(dry: [Size], choice: Int) -> List<Size> {
  claim result.size <= dry.size and every place in result { dry.has(place) }
  claim if is_rising(dry) { is_rising(result) }

  var places = List<Size>()
  for bit, place in dry {
    if ((choice >> bit) & 1) == 1 { places.push(place) }
  }

  places
}

fn topped_up(pile: Pile, queue: [Portion], dry: [Size], wet: [Size]) -> Candidate {
  proved require in_order(queue, dry) and in_order(queue, wet) and dry.size <= most_dry
  proved require every place in wet { not dry.has(place) }
  claim result.places.size <= 30 and in_order(queue, result.places)
  claim result.after.kg == pile.held.kg + result.places.sum(place => Int(queue[place].kg))
  claim result.after.water
    == pile.held.water + result.places.sum(place => queue[place].kg * queue[place].water)

  var places: List<Size> = copy dry
  var after = pile.held.plus_all(dry.map(place => queue[place]))
  for at, place in wet {
    invariant places.all_distinct(it => it)
    invariant every taken in places { dry.has(taken) or wet[..at].has(taken) }

    if places.size == largest_group { break }
    fuller = after.plus(queue[place])
    if fuller.problem(pile.limits) is some(:no_room | :too_wet) { continue }
    places.push(place)
    after = fuller
  }

  spec unsorted = places
  places.sort()
  proof permutation_distinct(unsorted, places, it => it)
  Candidate { places, after }
}

// Lists compare at their first difference, which is the longest-waiting load that only one has.
fn Candidate.beats(self, other: Candidate) -> Bool {
  if @after.kg == other.after.kg { @places < other.places } else { @after.kg > other.after.kg }
}
