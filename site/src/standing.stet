// Whether a pile is flagged or marked, and which way.
import ../../share/ground
import ../../share/mix { Problem }
import ../../src/piles { Pile }

// This judges all that it holds, counting the loads that are on their way.
pub fn flag(pile: Pile) -> Problem? { pile.held.imbalance(pile.limits) }

// This judges what has been delivered, while more is on its way.
pub fn mark(pile: Pile) -> Problem? { ground.mark(pile.held, pile.ground, pile.limits) }

pub fn is_flagged(pile: Pile) -> Bool { flag(pile) is not none }
pub fn is_marked(pile: Pile) -> Bool { mark(pile) is not none }
