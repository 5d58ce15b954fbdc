// Decides what to advise from the player's own position. Start here to follow how a nudge is found.
//
// A way is a list of moves that finishes the painting. It falls into stages, each of which is some
// other moves and then a stroke, and it's short if no stage has more than three other moves.
//
//   nudge       chooses between the best short way and the rest of the recipe, checks its choice by
//               the studio's rules, and works out what to undo. Only this file has proofs.
//   search      finds the best short way. It adds a stage at a time to the most promising path.
//   repertoire  gives the search all the stages that could come next, with a formula for each
//               mixture, so that it can tell roughly what a stage makes without playing its moves.
//   estimate    makes a sketch of that, in rounded numbers, and counts the moves that must remain.
//   pruning     is the part of the search that drops hopeless paths, mostly from their sketches.
//   tray        plays moves on a cheap copy of the dishes, both to list a repertoire's stages and
//               to work out exactly the few that aren't dropped.
//   palette     does the exact blending for that, and alone decides that a dish matches a shade.
import ./commission { Commission, ink_spent, ink_spent_is_ground, replay }
import ./notation { MoveCount }
import ./search
import ./studio { Move, Studio, refusal_is_final }

pub type Nudge =
  | finished
  | on_course(List<Move>)            // the best way
  | wasteful(List<Move>, MoveCount)  // the best way, and what to undo to match the recipe's ink
  | lost(MoveCount)                  // what to undo to have a way

pub fn advise(commission: Commission, made: [Move], studio: Studio) -> Nudge {
  proved require Studio(commission.brief).after_all(made) == studio
  claim (result is :finished) == every stroke in studio.strokes { stroke.is_painted }

  // The advice never leads astray. The recipe leaves one spoonful of the inkstick.
  spec all_ink = commission.brief.ink
  claim match result {
    :finished => true
    :on_course(way) => finishes(studio, way, all_ink - 1)
    :wasteful(way, count) => finishes(studio, way, all_ink)
      and not finishes(studio, way, all_ink - 1)
      and can_finish_after_undo(commission, made, count, all_ink - 1)
    :lost(count) => can_finish_after_undo(commission, made, count, all_ink)
  }

  if studio.is_finished() { return :finished }

  way = best_way(commission, studio, commission.brief.ink)
    else return :lost(moves_to_undo(commission, made, commission.brief.ink))

  recipe_ink = ink_spent(commission.recipe)
  proof ink_spent_is_ground(Studio(commission.brief), commission.recipe)
  if studio.ink_ground + ink_spent(way) <= recipe_ink { return :on_course(way) }
  :wasteful(way, moves_to_undo(commission, made, recipe_ink))
}

// Goes back to just after the latest earlier stroke that has a way within this ink, or else to the
// start, where the recipe is one.
fn moves_to_undo(commission: Commission, made: [Move], ink_in_all: Int) -> MoveCount {
  require ink_in_all >= commission.brief.ink - 1
  claim can_finish_after_undo(commission, made, result, ink_in_all)

  for kept in reverse 1..made.size {
    if made[kept - 1] is not :paint(_) { continue }

    studio = replay(commission.brief, made[..kept]) catch _ { panic("these moves were allowed") }
    if best_way(commission, studio, ink_in_all) is not none { return made.size - kept }
  }

  made.size
}

// Returns the best way after which no more than `ink_in_all` has been ground.
fn best_way(commission: Commission, studio: Studio, ink_in_all: Int) -> List<Move>? {
  claim if result is some(way) { finishes(studio, way, ink_in_all) }

  if studio.ink_ground > ink_in_all { return none }

  // If the rest of the recipe is a way, there's no use in searching with more ink than it takes.
  var ways = rests_of_recipe(commission, studio)
  ink = if ways.first() is some(rest) { ink_spent(rest) } else { ink_in_all - studio.ink_ground }
  if search.best_short_way(studio, ink) is some(short) { ways.push(short) }

  best = try ways.min_by(way => rank(way))
  if not is_way(studio, best, ink_in_all) { panic("the best way doesn't work") }
  best
}

fn rank(way: [Move]) -> (Int, Int, Int, List<Text>) {
  first_stroke = way.find_where(move => move is :paint(_)) else panic("a way has a stroke")
  (ink_spent(way), way.size, first_stroke, way.map(move => notation.write_move(move)))
}

// Lists what's left of the recipe at each point where its table is just like this one.
fn rests_of_recipe(commission: Commission, studio: Studio) -> List<List<Move>> {
  var point = Studio(commission.brief), rests = List<List<Move>>()
  for at, move in commission.recipe {
    if are_alike(point, studio) { rests.push(commission.recipe[at..]) }
    point.apply(move) catch _ { panic("every recipe was checked") }
  }

  rests
}

// `==` would also compare the size of a grain, which depends on how each was reached.
fn are_alike(a: Studio, b: Studio) -> Bool {
  a.ink_ground == b.ink_ground
    and a.strokes.map(stroke => stroke.is_painted) == b.strokes.map(stroke => stroke.is_painted)
    and a.dishes.map(dish => dish.spoons) == b.dishes.map(dish => dish.spoons)
    and a.dishes.map(dish => a.strength(dish)) == b.dishes.map(dish => b.strength(dish))
}

// The search has its own copy of the rules, so the studio's have the last word.
fn is_way(start: Studio, moves: [Move], ink_in_all: Int) -> Bool {
  claim result == finishes(start, moves, ink_in_all)

  var studio = copy start
  for at, move in moves {
    invariant start.after_all(moves[..at]) == studio
    invariant every made in 0..at { not start.is_finished_by(moves[..made]) }

    proof refusal_is_final(start, moves, at + 1)
    if studio.is_finished() { return false }
    studio.apply(move) catch _ { return false }
  }

  studio.is_finished() and studio.ink_ground <= ink_in_all
}

// The rest of this file states the rules for the claims above, apart from the code.

// The rules allow each move in turn, and the last one finishes the painting within this much ink.
spec fn finishes(start: Studio, moves: [Move], ink_in_all: Int) -> Bool {
  start.is_finished_by(moves)
    and start.after_all(moves) is some(end)
    and end.ink_ground <= ink_in_all
    and every made in 0..moves.size { not start.is_finished_by(moves[..made]) }
}

spec fn can_finish_after_undo(
  commission: Commission,
  made: [Move],
  count: Int,
  ink_in_all: Int,
) -> Bool {
  1 <= count <= made.size
    and Studio(commission.brief).after_all(made[..made.size - count]) is some(studio)
    and any moves: List<Move> { finishes(studio, moves, ink_in_all) }
}
