import random

const halves_and_thirds = Brief {
  capacities: [2, 3, 4],
  shades: [Shade { ink: 1, parts: 2 }, Shade { ink: 1, parts: 3 }, Shade { ink: 1, parts: 4 }],
  ink: 3,
}

fn after(moves: [Move]) -> Studio {
  var studio = Studio(halves_and_thirds)
  for move in moves { studio.apply(move) }
  studio
}

test "one shade's leftovers start the next" {
  studio =
    after([:grind(1, 1), :water(1, 1), :paint(1), :water(1, 1), :paint(1), :discard(1, none)])
  expect studio.strokes.map(stroke => stroke.is_painted) == [true, false, true]
  expect studio.ledger()
    == Ledger { in_dishes: Fraction.of(0), on_paper: Fraction.of(3, 4), wasted: Fraction.of(1, 4) }
}

test "each refusal" {
  expect after([:water(3, 1)]) fails :no_such_dish(3)
  expect after([:water(0, 1), :pour(0, 0, 1)]) fails :same_dish
  expect after([:grind(2, 4)]) fails :too_little_ink
  expect after([:water(0, 1), :water(0, Int.max_value())]) fails :too_little_room(0)
  expect after([:water(2, 3), :pour(2, 0, 3)]) fails :too_little_room(0)
  expect after([:water(0, 1), :pour(0, 2, 2)]) fails :too_little_mixture(0)
  expect after([:discard(0, none)]) fails :too_little_mixture(0)
  expect after([:paint(0)]) fails :too_little_mixture(0)
  expect after([:grind(0, 1), :paint(0)]) fails :no_match(0)
  expect after([:grind(0, 1), :water(0, 1), :paint(0), :paint(0)]) fails :no_match(0)
}

test "a dish that comes ever closer to a shade never matches it" {
  var studio = after([:grind(1, 2), :water(2, 2)])
  for _ in 0..100 {
    studio.apply(:pour(1, 2, 1))
    studio.apply(:pour(2, 1, 1))
    expect studio.apply(:paint(1)) fails :no_match(1)
  }

  // Each round leaves a third of the gap.
  gap = Fraction(Integer.from_int(1), Integer.from_int(3).pow(100).mul_int(2))
  expect studio.strength(studio.dishes[1]) == Fraction.of(1, 2).plus(gap)
}

// A plain version of the rules, in which a dish is a list of spoonfuls, each with its pigment. A
// spoonful of black has 12^30, which 30 blends of up to four spoonfuls can divide exactly.
const black = twelve_to_the(30)

fn twelve_to_the(power: Int) -> i128 {
  if power == 0 { 1 } else { 12 * twelve_to_the(power - 1) }
}

type Model {
  dishes: List<List<i128>> = [[], [], []],
  stick: Int = 3,
  paper: List<i128> = [],
  jar: List<i128> = [],
}

fn Model.add(edit self, dish: Size, count: Int, pigment: i128) -> Bool {
  edit spoonfuls = @dishes[dish]
  if spoonfuls.size + count > [2, 3, 4][dish] { return false }
  spoonfuls.grow_by(count, pigment)
  spoonfuls = List.filled(spoonfuls.size, pigment_of(spoonfuls) / i128(spoonfuls.size))
  true
}

fn Model.remove(edit self, dish: Size, count: Int) -> List<i128>? {
  if count == 0 or count > @dishes[dish].size { return none }
  @dishes[dish].split_off(@dishes[dish].size - count)
}

// Returns none if the move isn't allowed.
fn Model.after(take self, move: Move) -> Model? {
  match move {
    :grind(dish, count) => {
      if count > @stick or not @add(dish, count, black) { return none }
      @stick -= count
    }
    :water(dish, count) => if not @add(dish, count, 0) { return none }
    :pour(from, to, count) => {
      taken = try @remove(from, count)
      if from == to or not @add(to, count, taken[0]) { return none }
    }
    :paint(dish) => {
      taken = try @remove(dish, 1)
      if not [black / 2, black / 3, black / 4].has(taken[0]) or @paper.has(taken[0]) { return none }
      @paper.extend(taken)
    }
    :discard(dish, count) => {
      taken = try @remove(dish, count else @dishes[dish].size)
      @jar.extend(taken)
    }
  }

  self
}

fn pigment_of(spoonfuls: [i128]) -> i128 {
  var sum: i128 = 0
  for pigment in spoonfuls { sum += pigment }
  sum
}

fn in_spoons(pigment: i128) -> Fraction {
  Fraction(Integer.from_i128(pigment), Integer.from_i128(black))
}

fn any_move(edit rng: random.Rng) -> Move {
  dish = rng.below(3)
  spoons = 1 + rng.below(1 + rng.below(4))
  match rng.below(10) {
    0 => :grind(dish, spoons)
    1 | 2 => :water(dish, spoons)
    3..=5 => :pour(dish, rng.below(3), spoons)
    6 => :discard(dish, if rng.chance(0.3) { none } else { spoons })
    else => :paint(dish)
  }
}

test "agrees with a model that follows each spoonful" (seed: u32) {
  var rng = random.new(seed), studio = Studio(halves_and_thirds), model = Model {}, made = 0
  while made < 30 {
    move = any_move(edit rng)
    next = model.after(move) else {
      before = copy studio
      expect studio.apply(move) fails _
      expect studio == before
      continue
    }

    model = next
    studio.apply(move)
    made += 1
    for at, spoonfuls in model.dishes {
      expect studio.dishes[at].spoons == spoonfuls.size
      expect studio.strength(studio.dishes[at]) == spoonfuls.first().map(first => in_spoons(first))
    }

    expect studio.ink_left() == model.stick
    expect studio.is_finished() == (model.paper.size == 3)
    expect studio.ledger() == Ledger {
      in_dishes: in_spoons(pigment_of(model.dishes.map(spoonfuls => pigment_of(spoonfuls)))),
      on_paper: in_spoons(pigment_of(model.paper)),
      wasted: in_spoons(pigment_of(model.jar)),
    }
  }
}
