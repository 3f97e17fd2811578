// Finds a group of waiting loads for a pile. A load is known here by its place in the queue.
import ../share/mix { largest_group, Mix, Portion, smallest_group }
import ./piles { Pile }

// Every choice of these is tried, so each one more would double the work.
const most_dry = 8

// Some loads, in queue order, and the mix that they'd bring a pile to.
data Candidate { places: List<Size>, after: Mix }

// Gives the heaviest candidate that the pile would accept, in queue order. NOTES.md has the rule.
pub fn suggest(pile: Pile, queue: [Portion]) -> List<Size>? {
  (wet, dry) = wet_and_dry(pile, queue)
  var best: Candidate? = none
  for choice in 0..(1 << dry.size) {
    candidate = topped_up(pile, queue, chosen(dry, choice), wet)
    if candidate.places.size < smallest_group { continue }
    if candidate.after.problem(pile.limits) is not none { continue }
    if best is some(earlier) and not candidate.beats(earlier) { continue }
    best = candidate
  }

  best?.places
}

fn wet_and_dry(pile: Pile, queue: [Portion]) -> (List<Size>, List<Size>) {
  var wet = List<Size>(), dry = List<Size>()
  for place, load in queue {
    if pile.held.kg + load.kg > pile.limits.capacity { continue }
    if load.water > pile.limits.wettest {
      wet.push(place)
    } else if dry.size < most_dry {
      dry.push(place)
    }
  }

  (wet, dry)
}

// `choice` has a bit for each of the dry loads.
fn chosen(dry: [Size], choice: Int) -> List<Size> {
  var places = List<Size>()
  for bit, place in dry {
    if ((choice >> bit) & 1) == 1 { places.push(place) }
  }

  places
}

fn topped_up(pile: Pile, queue: [Portion], dry: [Size], wet: [Size]) -> Candidate {
  var places: List<Size> = copy dry
  var after = pile.held.plus_all(dry.map(place => queue[place]))
  for place in wet {
    if places.size == largest_group { break }
    fuller = after.plus(queue[place])
    if fuller.problem(pile.limits) is some(:no_room | :too_wet) { continue }
    places.push(place)
    after = fuller
  }

  places.sort()
  Candidate { places, after }
}

// Lists compare at their first difference, which is the longest-waiting load that only one has.
fn Candidate.beats(self, other: Candidate) -> Bool {
  if @after.kg == other.after.kg { @places < other.places } else { @after.kg > other.after.kg }
}
