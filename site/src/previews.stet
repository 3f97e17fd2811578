// What a change would do to a pile, for someone who's about to make it.
import ../../share/mix { Portion }
import ../../share/words
import ../../src/loads { Load }
import ../../src/piles { Pile }
import ./standing

// The pile as it will be once this load of its own has left.
fn without(load: Load, pile: Pile) -> Pile {
  others = if load.stage is :delivered { pile.ground.minus(load.portion) } else { pile.ground }
  Pile { ..pile, held: pile.held.minus(load.portion), ground: others }
}

// The pile as it will be once this load of its own is recorded at the scale's figures.
pub fn after_weighing(load: Load, pile: Pile, weighed: Portion) -> Pile {
  rest = without(load, pile)
  Pile { ..rest, held: rest.held.plus(weighed), ground: rest.ground.plus(weighed) }
}

// Words a pile's mark, if it has one, as "too wet on the ground, at 80.0%".
pub fn mark_text(pile: Pile) -> Text? {
  problem = try standing.mark(pile)
  "{problem.words} on the ground, at {words.moisture(pile.ground, pile.limits)}"
}

// Says how a pile will stand, for someone who's about to leave it as `after`.
pub fn effect(after: Pile) -> Text {
  Pile { name, held, limits, .. } = after
  if not after.is_open { return "{name} is closed, so nothing on it can change." }
  if held.kg <= 0 { return "{name} will be empty." }
  moisture = words.moisture(held, limits)
  match (held.problem(limits), mark_text(after)) {
    (some(:no_room), _) => "{name} has no room for that much."
    (none, none) => "{name} will be in balance, at {moisture}."
    (none, some(mark)) => "{name} will be {mark}."
    (some(flag), none) => "{name} will be flagged as {flag.words}, at {moisture}."
    (some(flag), some(mark)) =>
      "{name} will be flagged as {flag.words}, at {moisture}. It will be {mark}."
  }
}

pub fn effect_of_leaving(load: Load, pile: Pile) -> Text { effect(without(load, pile)) }
