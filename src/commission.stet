// A puzzle, together with the recipe that shows that it can be solved.
import ./scene { Scene }
import ./studio { Brief, Move, Shade, Spoons, Studio, refusal_is_final }

// The inkstick makes this much more than the recipe needs, so a wasteful painter may still finish.
const spare_ink = 1

pub type Commission {
  pub readonly scene: Scene,
  pub readonly brief: Brief,  // Its shades are those of the scene's parts.
  pub readonly recipe: List<Move>,
}
  claim completes(@brief, @recipe)

pub fn Commission.new(
  scene: Scene,
  capacities: [Spoons],
  shades: [Shade],
  recipe: [Move],
) -> Commission {
  require shades.size == scene.parts.size

  brief = Brief { capacities, shades, ink: ink_spent(recipe) + spare_ink }
  if not completes(brief, recipe) { panic("a commission's recipe has to paint all of it") }
  Commission { scene, brief, recipe }
}

// Returns true if the rules allow every move, and the moves paint every stroke.
pub fn completes(brief: Brief, moves: [Move]) -> Bool {
  studio = replay(brief, moves) catch _ { return false }
  studio.is_finished()
}

pub fn replay(brief: Brief, moves: [Move]) -> Studio {
  claim if succeeds {
    Studio(brief).after_all(moves) == result
  } else {
    Studio(brief).after_all(moves) is none
  }

  var studio = Studio(brief)
  for at, move in moves {
    invariant Studio(brief).after_all(moves[..at]) == studio

    proof refusal_is_final(Studio(brief), moves, at + 1)
    studio.apply(move)
  }

  studio
}

pub fn ink_spent(moves: [Move]) -> Int {
  moves.sum(move => if move is :grind(_, spoons) { spoons } else { 0 })
}
