import ./words

const limits = Limits { capacity: 1_000, driest: 50, wettest: 60 }

fn mixed(scraps: Kilograms, chips: Kilograms) -> Mix {
  Mix {}.plus(Portion { kg: scraps, water: 80 }).plus(Portion { kg: chips, water: 20 })
}

test "moisture is weighted by kilograms, and isn't an average of the loads" {
  expect words.moisture(mixed(700, 100), limits) == "72.5%"
  expect words.moisture(mixed(400, 300), limits) == "54.3%"
  expect words.moisture(Mix {}, limits) == "Empty"
}

test "both ends of the range are in it, and a kilogram more is out" {
  expect mixed(400, 400).problem(limits) is none
  expect mixed(400, 401).problem(limits) == :too_dry
  expect mixed(600, 300).problem(limits) is none
  expect mixed(601, 300).problem(limits) == :too_wet
}

test "a pile may be filled to the last kilogram" {
  expect mixed(600, 400).problem(limits) is none
  expect mixed(601, 400).problem(limits) == :no_room
}

test "a pile that's barely out of range doesn't look as if it were in it" {
  expect words.moisture(mixed(601, 300), limits) == "60.1%"
  expect words.moisture(mixed(400, 401), limits) == "49.9%"
}

test "an empty pile isn't flagged" { expect Mix {}.imbalance(limits) is none }
