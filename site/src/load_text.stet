// How a load is written wherever it's listed.
import ../../share/ground
import ../../share/mix { Portion }
import ../../share/words
import ../../src/loads { Load, Stage }
import ../../src/piles { Pile }
import ./calendar

pub fn title(load: Load) -> Text { "{words.weight(load.portion.kg)} {load.material}" }

// The pile as it will be once this load of its own has left.
fn without(load: Load, pile: Pile) -> Pile {
  others = if load.stage is :delivered { pile.ground.minus(load.portion) } else { pile.ground }
  Pile { ..pile, held: pile.held.minus(load.portion), ground: others }
}

// The pile as it will be once this load of its own is recorded at the scale's figures.
pub fn after_weighing(load: Load, pile: Pile, weighed: Portion) -> Pile {
  rest = without(load, pile)
  Pile { ..rest, held: rest.held.plus(weighed), ground: rest.ground.plus(weighed) }
}

// Words a pile's mark, if it has one, as "too wet on the ground, at 80.0%".
pub fn mark_text(pile: Pile) -> Text? {
  problem = try ground.mark(pile.held, pile.ground, pile.limits)
  "{problem.words} on the ground, at {words.moisture(pile.ground, pile.limits)}"
}

// Says how a pile will stand, for someone who's about to leave it as `after`.
pub fn effect(after: Pile) -> Text {
  Pile { name, held, limits, .. } = after
  if not after.is_open { return "{name} is closed, so nothing on it can change." }
  if held.kg <= 0 { return "{name} will be empty." }
  moisture = words.moisture(held, limits)
  match (held.problem(limits), mark_text(after)) {
    (some(:no_room), _) => "{name} has no room for that much."
    (none, none) => "{name} will be in balance, at {moisture}."
    (none, some(mark)) => "{name} will be {mark}."
    (some(flag), none) => "{name} will be flagged as {flag.words}, at {moisture}."
    (some(flag), some(mark)) =>
      "{name} will be flagged as {flag.words}, at {moisture}. It will be {mark}."
  }
}

pub fn effect_of_leaving(load: Load, pile: Pile) -> Text { effect(without(load, pile)) }

pub view LoadText(load: Load, names_hauler: Bool = true) {
  <div class="load">
    <strong>{title(load)}</strong>
    <small>
      if names_hauler { "{load.hauler} · " }
      "{load.portion.water}% water · "
      if load.stage is :waiting | :accepted and load.day < calendar.today {
        <span class="warning">"was due {calendar.name(load.day)}"</span>
      } else {
        {calendar.name(load.day)}
      }
    </small>
    <Remarks load={load}/>
  </div>
}

pub view Remarks(load: Load) {
  if not load.note.is_blank() { <small class="note">{load.note}</small> }
  if not load.reason.is_blank() { <small class="danger">"The site says: {load.reason}"</small> }
}

pub view StageBadge(load: Load, names_pile: Bool = true) {
  match load.stage {
    :waiting => <span class="badge warning">"Waiting"</span>
    :accepted => <span class="badge success">
      "Accepted" if names_pile { " for {load.pile}" }
    </span>
    :delivered => <span class="badge">"Delivered"</span>
    :declined => <span class="badge danger">"Declined"</span>
    :canceled => <span class="badge">"Canceled"</span>
  }
}
