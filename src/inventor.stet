// Makes up commissions. It mixes at random and orders whichever shades turn up, so the recipe comes
// first and the puzzle is fitted to it.
import random { Rng }
import ./commission { Commission, completes }
import ./limits { DishSet, max_parts }
import ./scene { Scene }
import ./studio { Brief, Move, Shade, Studio }

// Each set has to keep within limits.stet. Adding one would change the puzzles that players know.
const dish_sets: List<DishSet> = [[3, 4], [3, 5], [4, 5], [2, 3, 4], [2, 3, 5], [3, 3, 4]]

// With `max_parts`, this keeps a puzzle within what a person can work out in their head.
const max_moves_per_shade = 4

// A recipe that hardly pours makes a dull puzzle.
const min_pours = 2

const tries_per_shade = 100

// A mixing session so far. Its studio has no strokes, so a discarded spoonful stands in for each.
type Draft { studio: Studio, shades: List<Shade> = [], recipe: List<Move> = [] }

// Returns none if that many drafts all come to nothing.
//
// The same seed always gives the same commission. Draw only with `rng.below`, since the library
// promises that its numbers won't change in a later release, and doesn't for `between` or `choice`.
pub fn invent(seed: Int, scene: Scene, drafts: Size) -> Commission? {
  claim if result is some(commission) { commission.scene == scene }

  var rng = random.new(seed)
  capacities = dish_sets[rng.below(dish_sets.size)]
  blank = Brief { capacities, shades: [], ink: 2 + rng.below(2) }
  for _ in 0..drafts {
    draft = improvise(edit rng, blank, scene.parts.size) else continue
    shades = darkest_first(draft.shades)
    recipe = shortened(Brief { ..copy blank, shades }, draft.recipe)
    if recipe.count(move => move is :pour(_, _, _)) < min_pours { continue }
    if Commission.of(scene, capacities, shades, recipe) is some(commission) { return commission }
  }

  none
}

fn improvise(edit rng: Rng, brief: Brief, shade_count: Size) -> Draft? {
  var draft = Draft { studio: Studio(brief) }
  for _ in 0..shade_count { draft = try with_another_shade(edit rng, draft) }
  draft
}

// Every shade that turns up has the same chance, or the easiest ones would be in every commission.
fn with_another_shade(edit rng: Rng, start: Draft) -> Draft? {
  var quickest = Map<Shade, Draft>()
  for _ in 0..tries_per_shade {
    (shade, draft) = stumble_on_shade(edit rng, copy start) else continue
    if quickest.get(shade) is some(known) and known.recipe.size <= draft.recipe.size { continue }
    quickest[shade] = draft
  }

  if quickest.is_empty() { return none }
  quickest.values()[rng.below(quickest.size)]
}

fn stumble_on_shade(edit rng: Rng, take draft: Draft) -> (Shade, Draft)? {
  for _ in 0..max_moves_per_shade {
    (move, dish) = random_addition(edit rng, draft.studio)
    draft.studio.apply(move) catch _ { continue }
    draft.recipe.push(move)

    shade = simple_gray(draft.studio, dish) else continue
    if draft.shades.has(shade) { continue }

    draft.studio.apply(:discard(dish, 1)) catch _ { panic("the dish was just added to") }
    draft.recipe.push(:paint(dish))
    draft.shades.push(shade)
    return (shade, draft)
  }

  none
}

// Returns a move, which the rules may refuse, and the dish that it adds to.
fn random_addition(edit rng: Rng, studio: Studio) -> (Move, Size) {
  dish = rng.below(studio.dishes.size)
  spoons = 1 + rng.below(1 + rng.below(4))
  move: Move = match rng.below(5) {
    0 => :grind(dish, spoons)
    1 => :water(dish, spoons)
    else => :pour(rng.below(studio.dishes.size), dish, spoons)
  }

  (move, dish)
}

fn simple_gray(studio: Studio, dish: Size) -> Shade? {
  strength = try studio.strength(studio.dishes[dish])
  (ink, parts) = try strength.terms()
  if 0 < ink < parts <= max_parts { Shade { ink, parts } } else { none }
}

fn darkest_first(shades: [Shade]) -> List<Shade> {
  var sorted = copy shades
  sorted.sort_with((a, b) => b.strength().is_below(a.strength()))
  sorted
}

// Takes out the aimless moves that mixing at random leaves in a recipe.
fn shortened(brief: Brief, take recipe: List<Move>) -> List<Move> {
  while shortcuts(recipe).first_where(shorter => completes(brief, shorter)) is some(shorter) {
    decreases recipe.size

    recipe = shorter
  }

  recipe
}

// Lists each way to drop one move, to drop two, or to do two as one.
fn shortcuts(recipe: [Move]) -> List<List<Move>> {
  claim every shorter in result { shorter.size < recipe.size }

  var found = List<List<Move>>()
  for later, move in recipe {
    if move is :paint(_) { continue }

    without = recipe[..later] + recipe[later + 1..]
    found.push(without)
    for earlier in 0..later {
      if recipe[earlier] is :paint(_) { continue }

      found.push(without[..earlier] + without[earlier + 1..])
      if combined(recipe[earlier], move) is some(both) {
        found.push(without[..earlier] + [both] + without[earlier + 1..])
        found.push(recipe[..earlier] + recipe[earlier + 1..later] + [both] + recipe[later + 1..])
      }
    }
  }

  found
}

fn combined(first: Move, second: Move) -> Move? {
  match (first, second) {
    (:grind(a, m), :grind(b, n)) if a == b => :grind(a, m + n)
    (:water(a, m), :water(b, n)) if a == b => :water(a, m + n)
    (:pour(a, b, m), :pour(c, d, n)) if a == c and b == d => :pour(a, b, m + n)
    // These reach a dish by way of another.
    (:grind(a, _), :pour(b, c, n)) if a == b => :grind(c, n)
    (:water(a, _), :pour(b, c, n)) if a == b => :water(c, n)
    (:pour(a, b, _), :pour(c, d, n)) if b == c => :pour(a, d, n)
    else => none
  }
}
