const limits = Limits { capacity: 2_000, driest: 50, wettest: 60 }
const balanced = Mix { kg: 1_000, water: 55_000 }
const too_wet = Mix { kg: 400, water: 32_000 }

test "a balanced pile takes a little of anything, and as much as fits of what's in range" {
  expect amount(balanced, limits, 80) == Amount { least: 1, most: 250 }
  expect amount(balanced, limits, 20) == Amount { least: 1, most: 166 }
  expect amount(balanced, limits, each(50, 55, 60)) == Amount { least: 1, most: 1_000 }
}

test "a pile that's too wet needs enough of something dry, and takes nothing else" {
  expect amount(too_wet, limits, 20) == Amount { least: 200, most: 400 }
  expect amount(too_wet, limits, each(56, 60, 80)) is none
}

test "a full pile wants nothing" {
  full = Mix { kg: 2_000, water: 110_000 }
  expect amount(full, limits, 55) is none and recipe(full, limits, 80, 20) is none
}

test "a recipe fills a pile to the middle of its range" {
  expect recipe(Mix {}, limits, 80, 30) == Recipe { wet_kg: 1_000, dry_kg: 1_000 }
  expect recipe(too_wet, limits, 80, 30) == Recipe { wet_kg: 600, dry_kg: 1_000 }
  expect recipe(Mix {}, limits, 80, each(70, 80)) is none
}
