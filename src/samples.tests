// Piles and loads as plain values, for tests that need no server.
import ../share/mix { Capacity, Kilograms, Limits, Mix, Portion }
import ./piles { Pile }

// It's kept at 50–60%, and all that it holds has been delivered.
pub fn open_pile(capacity: Capacity = 40_000, held: Mix = Mix {}) -> Pile {
  Pile {
    id: "",
    revision: 1,
    name: "South",
    limits: Limits { capacity },
    held,
    ground: held,
    is_open: true,
    opened_at: Moment.epoch(),
  }
}

pub fn scraps(weights: [Kilograms]) -> List<Portion> {
  weights.map(kg => Portion { kg, water: 80 })
}

pub fn chips(weights: [Kilograms]) -> List<Portion> { weights.map(kg => Portion { kg, water: 20 }) }
