// Lists all that can be done up to the next stroke. That depends only on how full the dishes are
// and on the ink, so one list serves for whatever strengths they hold.
import ./limits { max_capacity, max_dishes, max_ink }
import ./notation
import ./palette { Darkness, rounding }
import ./studio { Move }
import ./tray { Mixer, Tray }

// A short way has at most this many other moves before each stroke.
pub const max_other_moves = 3

// Each blend divides by the spoonfuls in a dish, so a stage's blends all come out in whole shares.
const all_shares = i32(least_multiple_of_all_to(max_capacity).pow(max_other_moves))

fn least_multiple_of_all_to(last: Int) -> Int {
  var multiple = 1
  for factor in 2..=last { multiple *= factor / multiple.gcd(factor) }
  multiple
}

// The lists of shares are filled out with water to a multiple of this, for vector instructions.
const lanes = 16

// A mixture, as its shares of black and of what each dish held as the stage began. The rest is
// water.
data Formula { of_black: i32, of_dish: [i32; max_dishes] }

// A formula, by its position in a repertoire's lists.
pub type FormulaId = u32

const all_water: FormulaId = 0
const all_black: FormulaId = 1

// Some other moves, and then a stroke.
pub data Stage {
  size: u8 = 0,
  choices: [u8; max_other_moves + 1] = [0; max_other_moves + 1],  // positions in `every_move`
  rank: u16 = 0,  // lower for the shorter of two stages, or else for the earlier in the alphabet
  leaves: Tray<FormulaId>,
}

// Each list has an item for each formula. Of stages that do just the same, only the
// first is kept.
pub type Repertoire {
  of_black: List<F32>,
  of_dish: [List<F32>; max_dishes],
  pub readonly stages: List<List<Stage>>,  // those that paint with that formula
}

// Makes each repertoire for some dishes when it's first needed.
pub type Repertoires { capacities: List<Int>, choices: List<Move>, made: List<Frozen<Repertoire>?> }

pub fn Repertoires.new(capacities: [Int]) -> Repertoires {
  require capacities.all(capacity => capacity <= max_capacity)

  count = (max_ink + 1) * (max_capacity + 1).pow(max_dishes)
  Repertoires { capacities, choices: every_move(capacities), made: List.filled(count, none) }
}

pub fn Repertoires.get(edit self, spoons: [u8; max_dishes], ink_left: u8) -> Frozen<Repertoire> {
  at = place_of(spoons, ink_left)
  if @made[at] is some(known) { return known }

  repertoire = Frozen.of(Repertoire(spoons, ink_left, @capacities, @choices))
  @made[at] = repertoire
  repertoire
}

pub fn Repertoires.if_made(
  self,
  spoons: [u8; max_dishes],
  ink_left: u8,
) -> read Frozen<Repertoire>? {
  @made[place_of(spoons, ink_left)]
}

fn place_of(spoons: [u8; max_dishes], ink_left: u8) -> Int {
  var at = Int(ink_left)
  for held in spoons { at = at * (max_capacity + 1) + held }
  at
}

// Lists each move that these dishes could ever allow, in alphabetical order.
pub fn every_move(capacities: [Int]) -> List<Move> {
  var moves = List<Move>()
  for dish, capacity in capacities {
    moves.extend([:paint(dish), :discard(dish, none)])
    for spoons in 1..=capacity {
      moves.extend([:grind(dish, spoons), :water(dish, spoons)])
      if spoons < capacity { moves.push(:discard(dish, spoons)) }
      for to, room in capacities {
        if to != dish and spoons <= room { moves.push(:pour(dish, to, spoons)) }
      }
    }
  }

  moves.sorted_by(move => notation.write_move(move))
}

fn Repertoire.new(
  spoons: [u8; max_dishes],
  ink_left: u8,
  capacities: [Int],
  choices: [Move],
) -> Repertoire {
  var mixer = FormulaMixer(), start = Tray { mixtures: [all_water; max_dishes], spoons, ink_left }
  for dish, held in spoons {
    if held > 0 { start.mixtures[dish] = mixer.all_from(dish) }
  }

  // Going breadth first, and through the choices in order, meets the stages in order of rank.
  var begun: List<Stage> = [Stage { leaves: start }], seen = Set.of([start])
  var stages = List<List<Stage>>(), outcomes = Set<(FormulaId, Tray<FormulaId>)>(), at = 0
  while at < begun.size {
    so_far = begun[at]
    at += 1
    for choice, move in choices {
      if so_far.size == max_other_moves and move is not :paint(_) { continue }

      leaves = so_far.leaves.after(move, capacities, edit mixer) else continue
      var stage = Stage { ..so_far, size: so_far.size + 1, leaves }
      stage.choices[so_far.size] = u8(choice)
      if move is :paint(dish) {
        painted = so_far.leaves.mixtures[dish]
        if not outcomes.add((painted, leaves)) { continue }

        stages.grow_to(mixer.formulas.size, [])
        stages[painted].push(Stage { ..stage, rank: u16(outcomes.size) })
      } else if seen.add(leaves) {
        begun.push(stage)
      }
    }
  }

  stages.grow_to(mixer.formulas.size, [])
  var of_dish = [List<F32>(); max_dishes]
  for dish in 0..max_dishes {
    of_dish[dish] = mixer.column(formula => formula.of_dish[dish])
  }

  Repertoire { of_black: mixer.column(formula => formula.of_black), of_dish, stages }
}

// What each formula makes of dishes with these darknesses.
pub simd fn Repertoire.darknesses(self, held: [Darkness; max_dishes]) -> List<Darkness> {
  var made = copy @of_black
  for dish in 0..max_dishes {
    shares = @of_dish[dish][..made.size]
    for at in 0..made.size { made[at] += shares[at] * held[dish] }
  }

  made
}

// Returns false only if no stage makes this shade of dishes with these darknesses.
pub simd fn Repertoire.may_make(self, shade: Darkness, held: [Darkness; max_dishes]) -> Bool {
  size = @of_black.size

  // Cutting each list to size here keeps the tests of its bounds out of the loop.
  var of_dish = [@of_black[..size]; max_dishes]
  for dish in 0..max_dishes { of_dish[dish] = @of_dish[dish][..size] }

  var nearest = [Darkness(1); lanes], at: Size = 0
  while at + lanes <= size {
    for lane in 0..lanes {
      n = at + lane
      var made = @of_black[n]
      for dish in 0..max_dishes { made += of_dish[dish][n] * held[dish] }
      miss = (made - shade).abs()
      nearest[lane] = if miss < nearest[lane] { miss } else { nearest[lane] }
    }

    at += lanes
  }

  var is_near: u32 = 0
  for lane in 0..lanes {
    is_near |= if nearest[lane] <= rounding { 1 } else { 0 }
  }

  is_near != 0
}

// Numbers formulas as a palette numbers strengths, with water and black first.
type FormulaMixer { formulas: Set<Formula> }

fn FormulaMixer.new() -> FormulaMixer {
  clear = Formula { of_black: 0, of_dish: [0; max_dishes] }
  FormulaMixer { formulas: Set.of([clear, Formula { ..clear, of_black: all_shares }]) }
}

fn FormulaMixer.all_from(edit self, dish: Size) -> FormulaId {
  var formula = copy @formulas.key_at(all_water)
  formula.of_dish[dish] = all_shares
  @id_of(formula)
}

fn FormulaMixer.column(self, shares: fn(Formula) -> i32) -> List<F32> {
  var column = @formulas.map(formula => F32(shares(formula)) / F32(all_shares))
  column.grow_to(column.size.round_up(lanes), 0.0)
  column
}

fn FormulaMixer.id_of(edit self, formula: Formula) -> FormulaId {
  if @formulas.position(formula) is some(known) { return FormulaId(known) }
  @formulas.put(formula)
  FormulaId(@formulas.size - 1)
}

FormulaMixer is Mixer<FormulaId> {
  water = all_water
  black = all_black

  fn blend(
    edit self,
    first: FormulaId,
    first_spoons: u8,
    second: FormulaId,
    second_spoons: u8,
  ) -> FormulaId {
    if first_spoons == 0 or first == second { return second }

    (a, b) = (@formulas.key_at(first), @formulas.key_at(second))
    var blend = Formula { ..a, of_black: mean(a.of_black, first_spoons, b.of_black, second_spoons) }
    for dish in 0..max_dishes {
      blend.of_dish[dish] = mean(a.of_dish[dish], first_spoons, b.of_dish[dish], second_spoons)
    }

    @id_of(blend)
  }
}

fn mean(first: i32, first_spoons: u8, second: i32, second_spoons: u8) -> i32 {
  (total, spoons) = (first * first_spoons + second * second_spoons, first_spoons + second_spoons)
  if total % spoons != 0 { panic("no dish holds more than max_capacity") }
  total / spoons
}
