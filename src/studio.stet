// The rules of the game: the dishes, the paper, the waste jar, and the moves among them.
part proofs/studio

import big { Integer }
import ./fraction { Fraction, cross_products_agree, equal_values_are_equal, sums_agree }

pub type Spoons = Int where it >= 1

// A gray of `ink` parts black in `parts` parts of mixture.
pub data Shade { ink: Int, parts: Int } where 1 <= ink <= parts

pub fn Shade.strength(self) -> Fraction {
  claim result.is_ratio(@ink, @parts)

  Fraction.of(@ink, @parts)
}

// What the painter starts with, and what has to be painted. `ink` is the number of spoonfuls of
// black that the inkstick can make.
pub data Brief { capacities: List<Spoons>, shades: List<Shade>, ink: Spoons }

// A dish is named by its position.
pub type Move =
  | grind(Size, Spoons)
  | water(Size, Spoons)
  | pour(Size, Size, Spoons)  // from the first dish to the second
  | paint(Size)
  | discard(Size, Spoons?)  // all of it, if there's no amount

pub type Refusal =
  | no_such_dish(Size)
  | same_dish
  | too_little_ink
  | too_little_room(Size)
  | too_little_mixture(Size)
  | no_match(Size)

pub data Dish { capacity: Spoons, spoons: Int, grains: Integer }
pub data Stroke { shade: Shade, is_painted: Bool, grains: Integer }

// All pigment is counted in whole grains, so moving it is plain addition and subtraction. When a
// dish can't be shared evenly among its spoonfuls, every grain in the studio is split first.
pub type Studio {
  pub readonly dishes: List<Dish>,
  pub readonly strokes: List<Stroke>,
  pub readonly ink_supplied: Spoons,
  pub readonly ink_ground: Int,
  waste_grains: Integer,
  grains_in_black: Integer,  // in one spoonful of freshly ground ink
}
  claim @grains_in_black.value() > 0
  claim 0 <= @ink_ground <= @ink_supplied

  // No dish overflows, and none is lighter than water or darker than black.
  claim every dish in @dishes { 0 <= dish.spoons <= dish.capacity }
  claim every dish in @dishes { dish.is_a_gray(@grains_in_black) }

  // A painted stroke has exactly the pigment of one spoonful of its shade, and any other has none.
  claim every stroke in @strokes {
    stroke.grains.value() * stroke.shade.parts
      == if stroke.is_painted { stroke.shade.ink * @grains_in_black.value() } else { 0 }
  }

  // All the pigment that was ground is in the dishes, on the paper or in the waste jar.
  claim @waste_grains.value() >= 0
  claim @dishes.sum(dish => dish.grains.value())
      + @strokes.sum(stroke => stroke.grains.value())
      + @waste_grains.value()
    == @ink_ground * @grains_in_black.value()

pub fn Studio.new(brief: Brief) -> Studio {
  claim result.ink_supplied == brief.ink and result.ink_ground == 0
  claim result.dishes.map(dish => dish.capacity) == brief.capacities
  claim result.strokes.map(stroke => stroke.shade) == brief.shades
  claim every dish in result.dishes { dish.spoons == 0 }
  claim every stroke in result.strokes { not stroke.is_painted }

  nothing = Integer.from_int(0)
  Studio {
    dishes: brief.capacities.map(capacity => Dish { capacity, spoons: 0, grains: nothing }),
    strokes: brief.shades.map(shade => Stroke { shade, is_painted: false, grains: nothing }),
    ink_supplied: brief.ink,
    ink_ground: 0,
    waste_grains: nothing,
    grains_in_black: Integer.from_int(1),
  }
}

pub fn Studio.apply(edit self, move: Move) {
  claim succeeds == (old self).allows(move)
  claim if succeeds { @follows(old self, move) } else { identical(self, old self) }

  match move {
    :grind(dish, spoons) => @grind(dish, spoons)
    :water(dish, spoons) => @water(dish, spoons)
    :pour(from, to, spoons) => @pour(from, to, spoons)
    :paint(dish) => @paint(dish)
    :discard(dish, spoons) => @discard(dish, spoons)
  }
}

fn Studio.grind(edit self, dish: Size, spoons: Spoons) {
  @check_room(dish, spoons)
  if spoons > @ink_left() { fail Refusal.too_little_ink }

  @ink_ground += spoons
  @dishes[dish].fill(spoons, @grains_in_black)
}

fn Studio.water(edit self, dish: Size, spoons: Spoons) {
  @check_room(dish, spoons)

  @dishes[dish].spoons += spoons
}

fn Studio.pour(edit self, from: Size, to: Size, spoons: Spoons) {
  claim succeeds == (old self).allows(:pour(from, to, spoons))
  claim if succeeds {
    @follows(old self, :pour(from, to, spoons))
  } else {
    identical(self, old self)
  }

  if from == to { fail Refusal.same_dish }
  @check_holds(from, spoons)
  @check_room(to, spoons)

  grains_each = @share_evenly(from)
  spec split = self
  @dishes[from].draw(spoons, grains_each)
  prove @dishes[from].is_a_gray(@grains_in_black)
  prove 0 <= grains_each.value() * spoons <= spoons * @grains_in_black.value()
  @dishes[to].fill(spoons, grains_each)
  proof moved_shares(old self, split, self, :pour(from, to, spoons), from, grains_each)
}

fn Studio.paint(edit self, dish: Size) {
  claim succeeds == (old self).allows(:paint(dish))
  claim if succeeds { @follows(old self, :paint(dish)) } else { identical(self, old self) }

  @check_holds(dish, 1)
  stroke = @stroke_for(dish) else fail Refusal.no_match(dish)

  spec before = self
  grains = @share_evenly(dish)
  proof spoonful_has_the_shade(
    before.dishes[dish],
    before.grains_in_black,
    @dishes[dish],
    @grains_in_black,
    grains,
    @strokes[stroke].shade,
  )
  proof remainder_is_a_gray(@dishes[dish], 1, grains, @grains_in_black)
  @dishes[dish].draw(1, grains)
  prove @dishes[dish].is_a_gray(@grains_in_black)
  @strokes[stroke] = Stroke { shade: @strokes[stroke].shade, is_painted: true, grains }
}

fn Studio.discard(edit self, dish: Size, amount: Spoons?) {
  claim succeeds == (old self).allows(:discard(dish, amount))
  claim if succeeds {
    @follows(old self, :discard(dish, amount))
  } else {
    identical(self, old self)
  }

  @check_holds(dish, amount else 1)
  spoons = amount else @dishes[dish].spoons

  grains_each = @share_evenly(dish)
  spec split = self
  proof remainder_is_a_gray(@dishes[dish], spoons, grains_each, @grains_in_black)
  @dishes[dish].draw(spoons, grains_each)
  @waste_grains = @waste_grains.add(grains_each.mul_int(spoons))
  proof moved_shares(old self, split, self, :discard(dish, amount), dish, grains_each)
}

fn Studio.check_room(self, dish: Size, spoons: Spoons) {
  found = @dishes.get(dish) else fail Refusal.no_such_dish(dish)
  if spoons > found.room() { fail Refusal.too_little_room(dish) }
}

fn Studio.check_holds(self, dish: Size, spoons: Spoons) {
  found = @dishes.get(dish) else fail Refusal.no_such_dish(dish)
  if spoons > found.spoons { fail Refusal.too_little_mixture(dish) }
}

// Returns the grains in one spoonful from this dish, after splitting grains if that wouldn't be a
// whole number.
fn Studio.share_evenly(edit self, dish: Size) -> Integer {
  require dish < @dishes.size and @dishes[dish].spoons > 0
  claim result.value() * @dishes[dish].spoons == @dishes[dish].grains.value()
  claim 0 <= result.value() <= @grains_in_black.value()
  claim @is_same_as(old self)

  spoons = @dishes[dish].spoons
  grains = @dishes[dish].grains
  share = grains.div_rem_truncated(Integer.from_int(spoons)) else panic("the dish isn't empty")
  if share.remainder.is_zero() { return share.quotient }

  @split_grains(spoons)
  grains
}

fn Studio.split_grains(edit self, pieces: Int) {
  require pieces > 0
  claim @grains_in_black.value() == old @grains_in_black.value() * pieces
  claim @is_same_as(old self)

  @dishes = @dishes.map(dish => Dish { ..dish, grains: dish.grains.mul_int(pieces) })
  @strokes = @strokes.map(stroke => Stroke { ..stroke, grains: stroke.grains.mul_int(pieces) })
  @waste_grains = @waste_grains.mul_int(pieces)
  @grains_in_black = @grains_in_black.mul_int(pieces)

  proof sum_scaled(
    old @dishes,
    pieces,
    dish => dish.grains.value(),
    dish => dish.grains.mul_int(pieces).value(),
  )
  proof sum_scaled(
    old @strokes,
    pieces,
    stroke => stroke.grains.value(),
    stroke => stroke.grains.mul_int(pieces).value(),
  )
}

pub fn Dish.room(self) -> Int { @capacity - @spoons }

fn Dish.fill(edit self, spoons: Int, grains_each: Integer) {
  @spoons += spoons
  @grains = @grains.add(grains_each.mul_int(spoons))
}

fn Dish.draw(edit self, spoons: Int, grains_each: Integer) {
  @spoons -= spoons
  @grains = @grains.sub(grains_each.mul_int(spoons))
}

// Returns the position of an unpainted stroke that has exactly this dish's shade.
pub fn Studio.stroke_for(self, dish: Size) -> Size? {
  require dish < @dishes.size and @dishes[dish].spoons > 0
  claim if result is some(at) {
    at < @strokes.size
      and not @strokes[at].is_painted
      and @is_exactly(@dishes[dish], @strokes[at].shade)
  } else {
    every stroke in @strokes {
      stroke.is_painted or not @is_exactly(@dishes[dish], stroke.shade)
    }
  }

  @strokes.find_where(stroke => not stroke.is_painted and @has_shade(@dishes[dish], stroke.shade))
}

fn Studio.has_shade(self, dish: Dish, shade: Shade) -> Bool {
  if_black = @grains_in_black.mul_int(dish.spoons)
  dish.grains.mul_int(shade.parts).compare(if_black.mul_int(shade.ink)) == 0
}

pub fn Studio.is_finished(self) -> Bool {
  claim result == every stroke in @strokes { stroke.is_painted }

  @strokes.all(stroke => stroke.is_painted)
}

pub fn Studio.ink_left(self) -> Int {
  claim result >= 0 and @ink_ground + result == @ink_supplied

  @ink_supplied - @ink_ground
}

// Water has a strength of 0, and black ink of 1. An empty dish has none.
pub fn Studio.strength(self, dish: Dish) -> Fraction? {
  claim (result is none) == (dish.spoons == 0)
  claim if result is some(strength) {
    strength.is_ratio(dish.grains.value(), dish.spoons * @black())
  }

  if dish.spoons == 0 { return none }
  Fraction(dish.grains, @grains_in_black.mul_int(dish.spoons))
}

// A dish can paint a stroke exactly when the two are shown with the same strength.
pub proof fn shown_strengths_match(studio: Studio, dish: Dish, shade: Shade) {
  require dish.spoons > 0
  claim if studio.strength(dish) returns some(shown) and shade.strength() returns wanted {
    (shown == wanted) == studio.is_exactly(dish, shade)
  }

  if studio.strength(dish) returns some(shown) and shade.strength() returns wanted {
    equal_values_are_equal(shown, wanted)
    cross_products_agree(
      shown,
      dish.grains.value(),
      dish.spoons * studio.black(),
      wanted,
      shade.ink,
      shade.parts,
    )
  }
}

// Where the pigment is, in spoonfuls of black ink.
pub data Ledger { in_dishes: Fraction, on_paper: Fraction, wasted: Fraction }

pub fn Studio.ledger(self) -> Ledger {
  claim result.in_dishes.is_ratio(@grains_in_dishes(), @black())
  claim result.on_paper.is_ratio(@strokes.sum(stroke => stroke.grains.value()), @black())
  claim result.wasted.is_ratio(@waste_grains.value(), @black())

  // The account that the player reads adds up, and has no negative entry.
  claim result.adds_up_to(@ink_ground)
  claim result.in_dishes.top() >= 0 and result.on_paper.top() >= 0 and result.wasted.top() >= 0

  prove every stroke in @strokes { stroke.grains.value() >= 0 }
  prove @strokes.sum(stroke => stroke.grains.value()) >= 0
  prove @grains_in_dishes() >= 0
  Ledger {
    in_dishes: Fraction(total(@dishes.map(dish => dish.grains)), @grains_in_black),
    on_paper: Fraction(total(@strokes.map(stroke => stroke.grains)), @grains_in_black),
    wasted: Fraction(@waste_grains, @grains_in_black),
  }
}

// The pigment that the unpainted strokes will take, in spoonfuls of black ink.
pub fn Studio.pigment_needed(self) -> Fraction {
  claim result.is_ratio(need_of(@strokes).0, need_of(@strokes).1)

  var needed = Fraction.of(0)
  for at, stroke in @strokes {
    if stroke.is_painted { continue }
    strength = stroke.shade.strength()
    sum = needed.plus(strength)
    proof sums_agree(
      needed,
      need_of(@strokes[..at]).0,
      need_of(@strokes[..at]).1,
      strength,
      stroke.shade.ink,
      stroke.shade.parts,
      sum,
    )
    needed = sum
  }

  needed
}

// The pigment in the dishes, together with this many spoonfuls of fresh ink.
pub fn Studio.pigment_with(self, ink: Int) -> Fraction {
  claim result.is_ratio(@grains_in_dishes() + ink * @black(), @black())

  in_dishes = total(@dishes.map(dish => dish.grains))
  Fraction(in_dishes.add(@grains_in_black.mul_int(ink)), @grains_in_black)
}

// Returns true if the dishes and this much fresh ink have pigment enough for the unpainted strokes.
pub fn Studio.has_pigment_with(self, ink: Int) -> Bool {
  claim result == not @is_short_with(ink)

  (available, needed) = (@pigment_with(ink), @pigment_needed())
  not available.is_below(needed)
}

fn total(amounts: [Integer]) -> Integer {
  claim result.value() == amounts.sum(amount => amount.value())

  var sum = Integer.from_int(0)
  for amount in amounts { sum = sum.add(amount) }
  sum
}

// The rest of this file states the rules for the claims above, apart from the code.

// Returns the studio that a move would leave, or none if it would be refused. Claims call this,
// since they can't call `apply`.
pub fn Studio.after(self, move: Move) -> Studio? {
  var next = copy self
  next.apply(move) catch _ { return none }
  next
}

pub spec fn Studio.after_all(self, moves: [Move]) -> Studio? {
  last = moves.last() else return self
  before = try @after_all(moves[..moves.size - 1])
  before.after(last)
}

// Some list of moves, however long, paints all the strokes that are left.
pub spec fn Studio.can_be_finished(self) -> Bool {
  any moves: List<Move> { @is_finished_by(moves) }
}

pub spec fn Studio.is_finished_by(self, moves: [Move]) -> Bool {
  @after_all(moves) is some(end) and every stroke in end.strokes { stroke.is_painted }
}

// If these moves finish the painting, at least this much ink has been ground by then.
pub spec fn Studio.takes_at_least(self, ink: Int, moves: [Move]) -> Bool {
  if @is_finished_by(moves) {
    @after_all(moves) is some(end) and end.ink_ground >= ink
  } else {
    true
  }
}

// There's no ink to grind, and each dish is empty or paler than this shade.
pub spec fn Studio.is_too_pale_for(self, shade: Shade) -> Bool {
  @ink_ground == @ink_supplied and every dish in @dishes { dish.is_paler_than(shade, @black()) }
}

pub spec fn Dish.is_paler_than(self, shade: Shade, black: Int) -> Bool {
  @spoons == 0 or @grains.value() * shade.parts < shade.ink * @spoons * black
}

// The dishes and this much fresh ink together have less pigment than the unpainted strokes take.
pub spec fn Studio.is_short_with(self, ink: Int) -> Bool {
  (top, bottom) = need_of(@strokes)
  (@grains_in_dishes() + ink * @black()) * bottom < top * @black()
}

// The sum of the unpainted shades, as a numerator and a denominator.
pub spec fn need_of(strokes: [Stroke]) -> (Int, Int) {
  claim result.1 > 0

  last = strokes.last() else return (0, 1)
  (top, bottom) = need_of(strokes[..strokes.size - 1])
  if last.is_painted { return (top, bottom) }
  (top * last.shade.parts + last.shade.ink * bottom, bottom * last.shade.parts)
}

pub spec fn Studio.black(self) -> Int { @grains_in_black.value() }

pub spec fn Studio.grains_in_dishes(self) -> Int { @dishes.sum(dish => dish.grains.value()) }

spec fn Ledger.adds_up_to(self, ground: Int) -> Bool {
  (a, b, c) = (@in_dishes, @on_paper, @wasted)
  a.top() * b.bottom() * c.bottom()
      + b.top() * a.bottom() * c.bottom()
      + c.top() * a.bottom() * b.bottom()
    == ground * a.bottom() * b.bottom() * c.bottom()
}

spec fn Studio.allows(self, move: Move) -> Bool {
  match move {
    :grind(dish, spoons) => @has_room(dish, spoons) and @ink_ground + spoons <= @ink_supplied
    :water(dish, spoons) => @has_room(dish, spoons)
    :pour(from, to, spoons) => from != to and @holds(from, spoons) and @has_room(to, spoons)
    :paint(dish) => @holds(dish, 1) and any stroke in @strokes {
      not stroke.is_painted and @is_exactly(@dishes[dish], stroke.shade)
    }
    :discard(dish, spoons) => @holds(dish, spoons else 1)
  }
}

spec fn Studio.has_room(self, dish: Size, spoons: Int) -> Bool {
  dish < @dishes.size and @dishes[dish].spoons + spoons <= @dishes[dish].capacity
}

spec fn Studio.holds(self, dish: Size, spoons: Int) -> Bool {
  dish < @dishes.size and spoons <= @dishes[dish].spoons
}

spec fn Dish.is_a_gray(self, grains_in_black: Integer) -> Bool {
  0 <= @grains.value() <= @spoons * grains_in_black.value()
}

// The dish's pigment, divided by what it would have if it were black, is `ink / parts`.
spec fn Studio.is_exactly(self, dish: Dish, shade: Shade) -> Bool {
  dish.grains.value() * shade.parts == shade.ink * dish.spoons * @grains_in_black.value()
}

// This is the studio that a move should leave.
spec fn Studio.follows(self, before: Studio, move: Move) -> Bool {
  ground = if move is :grind(_, spoons) { spoons } else { 0 }
  @has_same_brief(before)
    and @ink_ground == before.ink_ground + ground
    and @is_blended(before, move)
    and @has_right_strokes(before, move)
    and @keeps_waste_of(before)
}

// Nothing comes back out of the waste jar.
spec fn Studio.keeps_waste_of(self, before: Studio) -> Bool {
  @waste_grains.value() * before.black() >= before.waste_grains.value() * @black()
}

// Painting adds a stroke of exactly the dish's shade, and nothing else changes the paper.
spec fn Studio.has_right_strokes(self, before: Studio, move: Move) -> Bool {
  if move is :paint(dish) {
    any added, wanted in before.strokes {
      not wanted.is_painted
        and before.is_exactly(before.dishes[dish], wanted.shade)
        and every at, stroke in @strokes {
          stroke.is_painted == (at == added or before.strokes[at].is_painted)
        }
    }
  } else {
    every at, stroke in @strokes { stroke.is_painted == before.strokes[at].is_painted }
  }
}

// Nothing differs but the size of a grain.
spec fn Studio.is_same_as(self, before: Studio) -> Bool {
  @has_same_brief(before)
    and @ink_ground == before.ink_ground
    and @waste_grains.value() * before.black() == before.waste_grains.value() * @black()
    and every at, stroke in @strokes { stroke.is_painted == before.strokes[at].is_painted }
    and every at, dish in @dishes {
      dish.spoons == before.dishes[at].spoons
        and dish.grains.value() * before.grains_in_black.value()
          == before.dishes[at].grains.value() * @grains_in_black.value()
    }
}

spec fn Studio.has_same_brief(self, before: Studio) -> Bool {
  @ink_supplied == before.ink_supplied
    and @dishes.size == before.dishes.size
    and @strokes.size == before.strokes.size
    and every at, dish in @dishes { dish.capacity == before.dishes[at].capacity }
    and every at, stroke in @strokes { stroke.shade == before.strokes[at].shade }
}

// The spoonfuls that a move adds to a dish, which is negative if it takes them out.
spec fn Studio.flow_into(self, at: Int, move: Move) -> Int {
  match move {
    :grind(dish, spoons) | :water(dish, spoons) => if at == dish { spoons } else { 0 }
    :pour(from, to, spoons) => if at == to { spoons } else if at == from { -spoons } else { 0 }
    :paint(dish) => if at == dish { -1 } else { 0 }
    :discard(dish, spoons) => if at == dish { -(spoons else @dishes[dish].spoons) } else { 0 }
  }
}

// What the move takes its spoonfuls from, as the grains in some number of them.
spec fn Studio.source(self, move: Move) -> (Int, Int) {
  match move {
    :grind(_, _) => (@grains_in_black.value(), 1)
    :water(_, _) => (0, 1)
    :pour(dish, _, _) | :paint(dish) | :discard(dish, _) =>
      (@dishes[dish].grains.value(), @dishes[dish].spoons)
  }
}

// Each spoonful that moved carried an equal share of its source's pigment, and no others moved.
spec fn Studio.is_blended(self, before: Studio, move: Move) -> Bool {
  (grains, spoons) = before.source(move)
  every at, dish in @dishes {
    flow = before.flow_into(at, move)
    dish.spoons == before.dishes[at].spoons + flow
      and dish.grains.value() * spoons * before.grains_in_black.value()
        == (before.dishes[at].grains.value() * spoons + flow * grains) * @grains_in_black.value()
  }
}
