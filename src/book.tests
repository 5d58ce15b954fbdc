import ./commission { ink_spent, replay }
import ./fraction { Fraction }

fn expect_a_fair_puzzle(commission: Commission) {
  studio = replay(commission.brief, commission.recipe)
  expect studio.is_finished()

  // The five shades are different grays, with the darkest first.
  strengths = commission.brief.shades.map(shade => shade.strength())
  expect strengths.size == 5 and strengths[0].is_below(Fraction.of(1))
  for at in 1..5 { expect strengths[at].is_below(strengths[at - 1]) }

  // There's too little ink to grind afresh for each shade.
  expect commission.brief.ink < 5

  // One spoonful less than the recipe's wouldn't even cover what's on the paper.
  expect Fraction.of(ink_spent(commission.recipe) - 1).is_below(studio.ledger().on_paper)
}

test "each of the first commissions is a fair puzzle" {
  expect_a_fair_puzzle(commission(each(1..=30)))
}

test "any number gives a fair puzzle, and the same one each time" (number: Number) {
  expect_a_fair_puzzle(commission(number))
  expect commission(number) == commission(number)
}

test "if the inventor gives up, the number gets the hand-picked puzzle of its scene" {
  number = each(7, 8, 9, 10, 11, 12, Int.max_value())
  stand_in = commission_within(number, 0)
  expect stand_in == commission((number - 1) % 6 + 1)
  expect stand_in.scene == commission(number).scene
}

test "the inventor needs far fewer drafts than it's allowed" (number: Number) {
  expect inventor.invent(number, :mist, max_drafts / 5) is not none
}

fn puzzle(number: Number) -> Text {
  found = commission(number)
  shades = found.brief.shades.map(shade => "{shade.strength()}").join(" ")
  "{found.scene.name} {found.brief.capacities} {shades}, ink {found.brief.ink}"
}

// Players know these puzzles by their numbers, so mend the code if this fails, and not the table.
// test/puzzles.py holds thousands more to the same rule.
test puzzle {
  1               => "mist [2, 3] 1/2 1/4 1/8 1/16 1/32, ink 2"
  2               => "boat [3, 4] 3/4 1/2 1/4 1/6 1/12, ink 3"
  3               => "bamboo [3, 4] 1/3 2/9 1/6 1/9 1/12, ink 2"
  4               => "temple [2, 3, 4] 5/8 1/2 3/8 1/4 1/8, ink 3"
  5               => "tea [2, 3, 5] 3/5 2/5 3/10 1/4 1/5, ink 3"
  6               => "heron [3, 4] 7/12 1/2 1/3 1/4 1/8, ink 3"
  7               => "mist [2, 3, 5] 1/2 1/5 3/20 2/15 1/10, ink 3"
  8               => "boat [2, 3, 5] 2/3 1/2 5/12 1/3 2/9, ink 4"
  9               => "bamboo [3, 4] 2/3 1/3 1/4 3/16 1/8, ink 3"
  10              => "temple [3, 3, 4] 7/12 3/8 1/4 1/6 1/8, ink 3"
  11              => "tea [3, 5] 2/3 4/15 2/9 1/6 1/9, ink 3"
  12              => "heron [3, 5] 11/16 7/12 3/8 1/3 1/6, ink 4"
  100             => "temple [3, 4] 5/8 3/8 1/4 1/6 1/8, ink 3"
  1000            => "temple [2, 3, 5] 3/4 1/2 3/20 1/8 1/10, ink 3"
  123_456_789     => "bamboo [2, 3, 5] 2/3 7/12 1/2 2/9 1/9, ink 4"
  Int.max_value() => "mist [3, 4] 3/4 1/2 3/16 1/8 1/12, ink 3"
}
