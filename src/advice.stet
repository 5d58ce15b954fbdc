// Help for a player who is stuck.
import ./commission { Commission }
import ./fraction { Fraction }
import ./notation
import ./studio { Move, Studio }
import ./view

// The part of a recipe that ends by painting one stroke.
data Stage { stroke: Size, moves: List<Move> }

fn stages(commission: Commission) -> List<Stage> {
  var studio = Studio(commission.brief), found = List<Stage>(), moves = List<Move>()
  for move in commission.recipe {
    moves.push(move)
    if move is :paint(dish) {
      stroke = studio.stroke_for(dish) else panic("every recipe was checked")
      found.push(Stage { stroke, moves: replace(edit moves, []) })
    }

    studio.apply(move) catch _ { panic("every recipe was checked") }
  }

  found
}

// Gives the recipe's order, and its moves for the first `stages_shown` strokes.
pub fn outline(commission: Commission, stages_shown: Int) -> List<Text> {
  var rows = List<(Text, Text)>()
  for at, stage in stages(commission) {
    moves = if at < stages_shown { notation.write_moves(stage.moves) } else { "..." }
    rows.push((view.stroke_name(commission, stage.stroke), moves))
  }

  width = rows.map(((name, _)) => name.size).max() else panic("there's always a stroke")
  ["From clean dishes, the recipe goes like this:", ""]
    + rows.map(((name, moves)) => "  {name.pad_end(width)}  {moves}")
}

// Says why the painting can't be finished any more, if there's a plain reason. Some dead ends have
// none, and go unnoticed.
pub fn dead_end(commission: Commission, studio: Studio) -> Text? {
  var needed = Fraction.of(0)
  for at, stroke in studio.strokes {
    if stroke.is_painted { continue }
    if not can_reach(studio, stroke.shade.strength()) {
      return "the inkstick is gone, and no dish is dark enough for the {view.stroke_name(commission, at)}."
    }

    needed = needed.plus(stroke.shade.strength())
  }

  available = studio.ledger().in_dishes.plus(Fraction.of(studio.ink_left()))
  if not available.is_below(needed) { return none }
  "the remaining shades need {needed} of pigment, and only {available} is left."
}

// A blend is never darker than the darkest thing that went into it.
fn can_reach(studio: Studio, wanted: Fraction) -> Bool {
  studio.ink_left() > 0
    or studio.dishes.any(
      dish => studio.strength(dish) is some(strength) and not strength.is_below(wanted)
    )
}
