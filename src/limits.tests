test "a set of dishes has at most three, of at most five spoonfuls each" {
  expect DishSet.of([2, 3, 5]) is not none
  expect DishSet.of([2, 3, 4, 5]) is none
  expect DishSet.of([3, 6]) is none
}

test "the closest two shades that can be invented are far enough apart" {
  expect min_shade_gap.is_below(Fraction.of(1, max_parts * (max_parts - 1)))
}
