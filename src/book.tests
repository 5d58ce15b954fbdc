import ./commission { ink_spent, replay }
import ./fraction { Fraction }

fn expect_a_fair_puzzle(commission: Commission) {
  studio = replay(commission.brief, commission.recipe)
  expect studio.is_finished()

  // The five shades are different grays, with the darkest first.
  strengths = commission.brief.shades.map(shade => shade.strength())
  expect strengths.size == 5 and strengths[0].is_below(Fraction.of(1))
  for at in 1..5 { expect strengths[at].is_below(strengths[at - 1]) }

  // There's too little ink to grind afresh for each shade.
  expect commission.brief.ink < 5

  // One spoonful less than the recipe's wouldn't even cover what's on the paper.
  expect Fraction.of(ink_spent(commission.recipe) - 1).is_below(studio.ledger().on_paper)
}

test "each of the first commissions is a fair puzzle" {
  expect_a_fair_puzzle(commission(each(1..=30)))
}

test "any number gives a fair puzzle, and the same one each time" (number: Number) {
  expect_a_fair_puzzle(commission(number))
  expect commission(number) == commission(number)
}
