// The rules of the game: the dishes, the paper, the waste jar, and the moves among them.
import big { Integer }
import ./fraction { Fraction }

pub type Spoons = Int where it >= 1

// A gray of `ink` parts black in `parts` parts of mixture.
pub data Shade { ink: Int, parts: Int } where 1 <= ink <= parts

pub fn Shade.strength(self) -> Fraction { Fraction.of(@ink, @parts) }

// What the painter starts with, and what has to be painted. `ink` is the number of spoonfuls of
// black that the inkstick can make.
pub data Brief { capacities: List<Spoons>, shades: List<Shade>, ink: Spoons }

// A dish is named by its position.
pub type Move =
  | grind(Size, Spoons)
  | water(Size, Spoons)
  | pour(Size, Size, Spoons)  // from the first dish to the second
  | paint(Size)
  | discard(Size, Spoons?)  // all of it, if there's no amount

pub type Refusal =
  | no_such_dish(Size)
  | same_dish
  | too_little_ink
  | too_little_room(Size)
  | too_little_mixture(Size)
  | no_match(Size)

pub data Dish { capacity: Spoons, spoons: Int, grains: Integer }
pub data Stroke { shade: Shade, is_painted: Bool, grains: Integer }

// All pigment is counted in whole grains, so moving it is plain addition and subtraction. When a
// dish can't be shared evenly among its spoonfuls, every grain in the studio is split first.
pub type Studio {
  pub readonly dishes: List<Dish>,
  pub readonly strokes: List<Stroke>,
  pub readonly ink_supplied: Spoons,
  pub readonly ink_ground: Int,
  waste_grains: Integer,
  grains_in_black: Integer,  // in one spoonful of freshly ground ink
}

pub fn Studio.new(brief: Brief) -> Studio {
  nothing = Integer.from_int(0)
  Studio {
    dishes: brief.capacities.map(capacity => Dish { capacity, spoons: 0, grains: nothing }),
    strokes: brief.shades.map(shade => Stroke { shade, is_painted: false, grains: nothing }),
    ink_supplied: brief.ink,
    ink_ground: 0,
    waste_grains: nothing,
    grains_in_black: Integer.from_int(1),
  }
}

pub fn Studio.apply(edit self, move: Move) {
  match move {
    :grind(dish, spoons) => @grind(dish, spoons)
    :water(dish, spoons) => @water(dish, spoons)
    :pour(from, to, spoons) => @pour(from, to, spoons)
    :paint(dish) => @paint(dish)
    :discard(dish, spoons) => @discard(dish, spoons)
  }
}

fn Studio.grind(edit self, dish: Size, spoons: Spoons) {
  @check_room(dish, spoons)
  if spoons > @ink_left() { fail Refusal.too_little_ink }

  @ink_ground += spoons
  @dishes[dish].fill(spoons, @grains_in_black)
}

fn Studio.water(edit self, dish: Size, spoons: Spoons) {
  @check_room(dish, spoons)

  @dishes[dish].spoons += spoons
}

fn Studio.pour(edit self, from: Size, to: Size, spoons: Spoons) {
  if from == to { fail Refusal.same_dish }
  @check_holds(from, spoons)
  @check_room(to, spoons)

  grains_each = @share_evenly(from)
  @dishes[from].draw(spoons, grains_each)
  @dishes[to].fill(spoons, grains_each)
}

fn Studio.paint(edit self, dish: Size) {
  @check_holds(dish, 1)
  stroke = @stroke_for(dish) else fail Refusal.no_match(dish)

  grains = @share_evenly(dish)
  @dishes[dish].draw(1, grains)
  @strokes[stroke] = Stroke { shade: @strokes[stroke].shade, is_painted: true, grains }
}

fn Studio.discard(edit self, dish: Size, amount: Spoons?) {
  @check_holds(dish, amount else 1)
  spoons = amount else @dishes[dish].spoons

  grains_each = @share_evenly(dish)
  @dishes[dish].draw(spoons, grains_each)
  @waste_grains = @waste_grains.add(grains_each.mul_int(spoons))
}

fn Studio.check_room(self, dish: Size, spoons: Spoons) {
  found = @dishes.get(dish) else fail Refusal.no_such_dish(dish)
  if spoons > found.room() { fail Refusal.too_little_room(dish) }
}

fn Studio.check_holds(self, dish: Size, spoons: Spoons) {
  found = @dishes.get(dish) else fail Refusal.no_such_dish(dish)
  if spoons > found.spoons { fail Refusal.too_little_mixture(dish) }
}

// Returns the grains in one spoonful from this dish, after splitting grains if that wouldn't be a
// whole number.
fn Studio.share_evenly(edit self, dish: Size) -> Integer {
  spoons = @dishes[dish].spoons
  grains = @dishes[dish].grains
  share = grains.div_rem_truncated(Integer.from_int(spoons)) else panic("the dish isn't empty")
  if share.remainder.is_zero() { return share.quotient }

  @split_grains(spoons)
  grains
}

fn Studio.split_grains(edit self, pieces: Int) {
  @dishes = @dishes.map(dish => Dish { ..dish, grains: dish.grains.mul_int(pieces) })
  @strokes = @strokes.map(stroke => Stroke { ..stroke, grains: stroke.grains.mul_int(pieces) })
  @waste_grains = @waste_grains.mul_int(pieces)
  @grains_in_black = @grains_in_black.mul_int(pieces)
}

pub fn Dish.room(self) -> Int { @capacity - @spoons }

fn Dish.fill(edit self, spoons: Int, grains_each: Integer) {
  @spoons += spoons
  @grains = @grains.add(grains_each.mul_int(spoons))
}

fn Dish.draw(edit self, spoons: Int, grains_each: Integer) {
  @spoons -= spoons
  @grains = @grains.sub(grains_each.mul_int(spoons))
}

// Returns the position of an unpainted stroke that has exactly this dish's shade.
pub fn Studio.stroke_for(self, dish: Size) -> Size? {
  @strokes.find_where(stroke => not stroke.is_painted and @has_shade(@dishes[dish], stroke.shade))
}

fn Studio.has_shade(self, dish: Dish, shade: Shade) -> Bool {
  if_black = @grains_in_black.mul_int(dish.spoons)
  dish.spoons > 0 and dish.grains.mul_int(shade.parts).compare(if_black.mul_int(shade.ink)) == 0
}

pub fn Studio.is_finished(self) -> Bool { @strokes.all(stroke => stroke.is_painted) }

pub fn Studio.ink_left(self) -> Int { @ink_supplied - @ink_ground }

// Water has a strength of 0, and black ink of 1. An empty dish has none.
pub fn Studio.strength(self, dish: Dish) -> Fraction? {
  if dish.spoons == 0 { return none }
  Fraction(dish.grains, @grains_in_black.mul_int(dish.spoons))
}

// Where the pigment is, in spoonfuls of black ink.
pub data Ledger { in_dishes: Fraction, on_paper: Fraction, wasted: Fraction }

pub fn Studio.ledger(self) -> Ledger {
  Ledger {
    in_dishes: Fraction(total(@dishes.map(dish => dish.grains)), @grains_in_black),
    on_paper: Fraction(total(@strokes.map(stroke => stroke.grains)), @grains_in_black),
    wasted: Fraction(@waste_grains, @grains_in_black),
  }
}

fn total(amounts: [Integer]) -> Integer {
  var sum = Integer.from_int(0)
  for amount in amounts { sum = sum.add(amount) }
  sum
}
