// The arithmetic of a compost pile. The server decides with it, and the page previews with it.
import fields

// A form shows the message that follows each `where`.
pub type Percent = Int where 0 <= it <= 100, "Enter a whole percentage from 0 to 100."

pub const heaviest_load = 100_000

pub type Kilograms = Int
  where 1 <= it <= heaviest_load, "Enter a weight in whole kilograms, from 1 to 100,000."

pub type Capacity = Int
  where 1 <= it <= 10_000_000, "Enter a capacity in whole kilograms, from 1 to 10,000,000."

// How many loads may be accepted together as a group.
pub const smallest_group = 3
pub const largest_group = 30

// Some of one material.
pub data Portion { kg: Kilograms, water: Percent }

// What a pile holds. `water` is in hundredths of a kilogram, which keeps every sum exact: 10 kg at
// 80% adds 800.
pub data Mix { kg: Int = 0, water: Int = 0 }

pub data Limits { capacity: Capacity, driest: Percent = 50, wettest: Percent = 60 }
  where driest <= wettest, "The lowest moisture can't be above the highest."

pub Portion is fields.Fields
pub Mix is fields.Fields
pub Limits is fields.Fields

pub fn Mix.plus(self, portion: Portion) -> Mix {
  claim result.kg == @kg + portion.kg and result.water == @water + portion.kg * portion.water

  Mix { kg: @kg + portion.kg, water: @water + portion.kg * portion.water }
}

pub fn Mix.plus_all(self, portions: [Portion]) -> Mix {
  Mix {
    kg: @kg + portions.sum(it => Int(it.kg)),
    water: @water + portions.sum(it => it.kg * it.water),
  }
}

pub fn Mix.minus(self, portion: Portion) -> Mix {
  claim result.kg + portion.kg == @kg and result.water + portion.kg * portion.water == @water

  Mix { kg: @kg - portion.kg, water: @water - portion.kg * portion.water }
}

// The brief's rule: there's room, and water / kg is in range. It's multiplied out, so that nothing
// is rounded.
pub spec fn is_workable(limits: Limits, kg: Int, water: Int) -> Bool {
  kg <= limits.capacity and limits.driest * kg <= water <= limits.wettest * kg
}

pub table Problem | words: Str {
  too_wet         | "too wet"
  too_dry         | "too dry"
  no_room         | "over capacity"
}

// Says which way a mix is out of balance, if it is. This is a pile's flag.
pub fn Mix.imbalance(self, limits: Limits) -> Problem? {
  claim (result is none) == (limits.driest * @kg <= @water <= limits.wettest * @kg)
  claim (result == :too_wet) == (@water > limits.wettest * @kg)

  if @water > limits.wettest * @kg { return :too_wet }
  if @water < limits.driest * @kg { return :too_dry }
  none
}

// Says why a pile can't be brought to this mix, if it can't.
pub fn Mix.problem(self, limits: Limits) -> Problem? {
  claim (result is none) == is_workable(limits, @kg, @water)
  claim (result == :no_room) == (@kg > limits.capacity)

  if @kg > limits.capacity { :no_room } else { @imbalance(limits) }
}

// The moisture in tenths of a percent, or none for an empty pile. It's the nearest tenth, unless
// that would show a flagged pile at the very edge of its range, as 60.0% for 60.02%.
pub fn Mix.moisture(self, limits: Limits) -> Int? {
  claim (result is none) == (@kg <= 0)
  claim if result is some(shown) { (shown - 1) * @kg < @water * 10 < (shown + 1) * @kg }
  claim if result is some(shown) {
    (limits.driest * 10 <= shown <= limits.wettest * 10) == (@imbalance(limits) is none)
  }

  if @kg <= 0 { return none }
  nearest = (@water * 20 + @kg).floor_div(@kg * 2)
  match @imbalance(limits) {
    some(:too_wet) => max(nearest, limits.wettest * 10 + 1)
    some(:too_dry) => min(nearest, limits.driest * 10 - 1)
    else => nearest
  }
}
