// Figures as they're written, on the page and in the server's refusals.
import ./mix { Limits, Mix }
import ./wanted { Amount }

pub fn weight(kg: Int) -> Text { "{kg.with_commas()} kg" }

pub fn amount(weights: Amount) -> Text {
  Amount { least, most } = weights
  if least == most { return weight(most) }
  if least == 1 { "up to {weight(most)}" } else { "{least.with_commas()}–{weight(most)}" }
}

pub fn moisture(held: Mix, limits: Limits) -> Text {
  tenths = held.moisture(limits) else return "Empty"
  "{tenths / 10}.{tenths % 10}%"
}

pub fn range(limits: Limits) -> Text { "{limits.driest}–{limits.wettest}%" }
