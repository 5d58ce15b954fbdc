// A puzzle, together with the recipe that shows that it can be solved.
import ./limits { max_ink }
import ./scene { Scene }
import ./studio {
  Brief, Move, Shade, Spoons, Studio, finishing_takes_more, refusal_is_final,
  unfinished_until_last_stroke,
}

// The inkstick makes this much more than the recipe needs, so a wasteful painter may still finish.
const spare_ink = 1

pub type Commission {
  pub readonly scene: Scene,
  pub readonly brief: Brief,  // Its shades are those of the scene's parts.
  pub readonly recipe: List<Move>,
}
  claim @brief.shades.size == 5 and @brief.ink <= 4

  // The recipe paints every stroke, with one spoonful of ink to spare.
  claim Studio(@brief).is_finished_by(@recipe)
  claim Studio(@brief).after_all(@recipe) is some(end) and end.ink_ground == @brief.ink - 1

  // No move comes after the last stroke.
  claim every made in 0..@recipe.size { not Studio(@brief).is_finished_by(@recipe[..made]) }

  // It can't be done with less.
  claim every moves: List<Move> { Studio(@brief).takes_at_least(@brief.ink - 1, moves) }

// Returns none unless the recipe makes a fair puzzle of these dishes and shades.
pub fn Commission.of(
  scene: Scene,
  capacities: [Spoons],
  shades: [Shade],
  recipe: [Move],
) -> Commission? {
  require shades.size == scene.parts.size

  spent = ink_spent(recipe)
  brief = Brief { capacities, shades, ink: spent + spare_ink }
  if brief.ink > max_ink { return none }

  // One spoonful less has to be too little pigment for the strokes alone.
  start = Studio(brief)
  if start.has_pigment_with(spent - 1) { return none }
  if not completes(brief, recipe) { return none }

  // A finished painting takes no more moves.
  if recipe.last() is not some(:paint(_)) { return none }

  proof ink_spent_is_ground(start, recipe)
  prove every made in 0..recipe.size { not start.is_finished_by(recipe[..made]) } by {
    unfinished_until_last_stroke(start, recipe, made)
  }

  prove every moves: List<Move> { start.takes_at_least(spent, moves) } by {
    if start.is_finished_by(moves) { finishing_takes_more(start, spent - 1, moves) }
  }

  Commission { scene, brief, recipe }
}

// Returns true if the rules allow every move, and the moves paint every stroke.
pub fn completes(brief: Brief, moves: [Move]) -> Bool {
  claim result == Studio(brief).is_finished_by(moves)

  studio = replay(brief, moves) catch _ { return false }
  studio.is_finished()
}

pub fn replay(brief: Brief, moves: [Move]) -> Studio {
  claim if succeeds {
    Studio(brief).after_all(moves) == result
  } else {
    Studio(brief).after_all(moves) is none
  }

  var studio = Studio(brief)
  for at, move in moves {
    invariant Studio(brief).after_all(moves[..at]) == studio

    proof refusal_is_final(Studio(brief), moves, at + 1)
    studio.apply(move)
  }

  studio
}

pub fn ink_spent(moves: [Move]) -> Int {
  moves.sum(move => if move is :grind(_, spoons) { spoons } else { 0 })
}

pub proof fn ink_spent_is_ground(start: Studio, moves: [Move]) {
  claim if start.after_all(moves) is some(end) {
    end.ink_ground
      == start.ink_ground + moves.sum(move => if move is :grind(_, spoons) { spoons } else { 0 })
  }

  if moves.size > 0 { ink_spent_is_ground(start, moves[..moves.size - 1]) }
}
