const limits = Limits { capacity: 2_000, driest: 50, wettest: 60 }
const pair = Mix { kg: 700, water: 38_000 }

test "a pile with nothing on the ground isn't marked" {
  expect mark(each(Mix {}, pair), Mix {}, limits) is none
}

test "both ends of the range are in it, and a hundredth of a kilogram of water more is out" {
  (water, expected) = each(
    (19_999, some(Problem.too_dry)),
    (20_000, none),
    (24_000, none),
    (24_001, some(Problem.too_wet)),
  )
  expect mark(pair, Mix { kg: 400, water }, limits) == expected
}

test "a load of bone-dry material is on its way too" {
  scraps = Mix { kg: 400, water: 32_000 }
  expect mark(Mix { ..scraps, kg: 600 }, scraps, limits) == :too_wet
  expect mark(scraps, scraps, limits) is none
}
