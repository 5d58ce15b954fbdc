// Help for a player who is stuck.
import ./commission { Commission }
import ./fraction { cross_products_agree }
import ./notation
import ./nudge { Nudge }
import ./studio { Dish, Move, Shade, Studio, too_little_is_a_dead_end, too_pale_is_a_dead_end }
import ./view

// The part of a recipe or a way that ends by painting one stroke.
data Leg { stroke: Size, moves: List<Move> }

fn legs_of(take studio: Studio, way: [Move]) -> List<Leg> {
  var found = List<Leg>(), moves = List<Move>()
  for move in way {
    moves.push(move)
    if move is :paint(dish) {
      stroke = studio.stroke_for(dish) else panic("every recipe and way was checked")
      found.push(Leg { stroke, moves: replace(edit moves, []) })
    }

    studio.apply(move) catch _ { panic("every recipe and way was checked") }
  }

  found
}

// Gives the recipe's order, and its moves for the first `legs_shown` strokes.
pub fn outline(commission: Commission, legs_shown: Int) -> List<Text> {
  var rows = List<(Text, Text)>()
  for at, leg in legs_of(Studio(commission.brief), commission.recipe) {
    moves = if at < legs_shown { notation.write_moves(leg.moves) } else { "..." }
    rows.push((view.stroke_name(commission, leg.stroke), moves))
  }

  width = rows.map(((name, _)) => name.size).max() else panic("there's always a stroke")
  ["From clean dishes, the recipe goes like this:", ""]
    + rows.map(((name, moves)) => "  {name.pad_end(width)}  {moves}")
}

pub fn word_nudge(
  commission: Commission,
  studio: Studio,
  advised: Nudge,
  with_moves: Bool,
) -> List<Text> {
  match advised {
    :finished => ["The painting is finished."]
    :on_course(way) => aim(commission, studio, way, with_moves)
    :wasteful(way, count) => aim(commission, studio, way, with_moves)
      + ["That spends more ink than the recipe. To match it, type undo {count}."]
    :lost(count) => ["I see no short way from here. Type undo {count}, and ask again."]
  }
}

fn aim(commission: Commission, studio: Studio, way: [Move], with_moves: Bool) -> List<Text> {
  first = legs_of(studio, way)[0]
  name = view.stroke_name(commission, first.stroke)
  goal = "Aim for the {name}. You can finish in {way.size.with_noun("move")}."
  if with_moves { [goal, "Try: {notation.write_moves(first.moves)}"] } else { [goal] }
}

// Says why the painting can't be finished any more, if there's a plain reason. Some dead ends have
// none, and go unnoticed.
pub fn dead_end(commission: Commission, studio: Studio) -> Text? {
  // A warning is never false.
  claim if result is not none { not studio.can_be_finished() }

  // Neither of the two plain reasons is ever missed.
  claim (result is not none)
    == (studio.is_short_with(studio.ink_supplied - studio.ink_ground)
      or any at in 0..studio.strokes.size { studio.has_lost(at) })

  for at, stroke in studio.strokes {
    if not stroke.is_painted and not can_reach(studio, stroke.shade) {
      proof too_pale_is_a_dead_end(studio, at)
      return "the inkstick is gone, and no dish is dark enough for the {view.stroke_name(commission, at)}."
    }
  }

  if studio.has_pigment_with(studio.ink_left()) { return none }
  proof too_little_is_a_dead_end(studio)
  "the remaining shades need {studio.pigment_needed()} of pigment, and only {studio.pigment_with(studio.ink_left())} is left."
}

// A blend is never darker than the darkest thing that went into it.
fn can_reach(studio: Studio, shade: Shade) -> Bool {
  claim result == not studio.is_too_pale_for(shade)

  studio.ink_left() > 0 or studio.dishes.any(dish => is_dark_enough(studio, dish, shade))
}

fn is_dark_enough(studio: Studio, dish: Dish, shade: Shade) -> Bool {
  claim if dish.spoons >= 0 { result == not dish.is_paler_than(shade, studio.black()) }

  strength = studio.strength(dish) else return false
  wanted = shade.strength()
  proof cross_products_agree(
    strength,
    dish.grains.value(),
    dish.spoons * studio.black(),
    wanted,
    shade.ink,
    shade.parts,
  )
  not strength.is_below(wanted)
}
