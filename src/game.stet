// One sitting at the table: takes a line from the player, and returns the lines to show.
part game/going_back, game/guidance

import ./advice
import ./book
import ./commission { Commission, replay }
import ./notation { Chain, Command, Retreat }
import ./nudge
import ./studio { Move, Studio, moves_join, refusal_is_final }
import ./view

pub type Game {
  number: book.Number,
  commission: Commission,
  studio: Studio,
  moves: List<Move> = [],
  hints_given: Int = 0,
  has_asked_here: Bool = false,   // for a nudge
  was_shown_moves: Bool = false,  // by a nudge, since this commission was opened
}
  claim @commission == book.commission(@number)

  // The studio is just what the moves so far leave, whatever was refused, undone or restarted.
  claim Studio(@commission.brief).after_all(@moves) == @studio

pub type Reply = show(List<Text>) | quit

type RefusedLine { explanation: List<Text> }

pub const welcome: List<Text> = [
  "FIVE SHADES OF INK",
  "Mix five exact grays from black ink and clear water. The inkstick is nearly",
  "gone, so let one shade's leftovers start the next. Type help for the moves.",
  "",
]

const help: List<Text> = [
  "A dish's strength is the share of it that's black ink. Whatever meets in a dish",
  "blends completely. Paint the five shades in any order, but match them exactly.",
  "",
  "  grind A 2    grind 2 spoonfuls of black (strength 1) into dish A",
  "  water A 2    add 2 spoonfuls of water (strength 0), which is free",
  "  pour A B 2   move 2 spoonfuls from A to B",
  "  paint A      paint the shade that A matches, which takes 1 spoonful",
  "  discard A 2  tip 2 spoonfuls into the waste jar",
  "",
  "With no number, a move takes 1 spoonful, but discard takes them all. You can",
  "shorten moves to g, w, p (pour) and d, and chain them: g a, w a, paint a",
  "A chain may begin with undo or restart, as in: undo 2, water A",
  "",
  "  undo 2       take back the last 2 moves, or with no number the last one",
  "  restart      begin this commission again",
  "  nudge        say what to aim for from where you are, and if asked again, how",
  "  hint         show the recipe's order, and then one more shade's moves each time",
  "  recipe       show the whole recipe",
  "  look         show the commission again",
  "  next         go on to the next commission",
  "  play 7       go to any commission (1 to 6 each teach a trick)",
  "  quit         leave",
]

pub fn Game.new(number: book.Number) -> Game {
  claim result.is_fresh(number)

  // The recipe is one that the player could type.
  claim accepts(result.studio, result.commission.recipe)

  commission = book.commission(number)
  studio = Studio(commission.brief)
  prove every made in 0..commission.recipe.size {
    studio.after_all(commission.recipe[..made]) is not none
  } by {
    refusal_is_final(studio, commission.recipe, made)
  }

  Game { number, commission, studio }
}

pub fn Game.respond(edit self, line: Str) -> Reply {
  claim @follows(old self, notation.parse_command(line))

  // Nothing is saved, so no other line may end the sitting.
  claim (result is :quit) == (notation.parse_command(line) is :quit)

  // An undo or restart is never dropped in silence, whatever is wrong with the rest of its line.
  claim if notation.parse_command(line) is :back_and_on(retreat, chain)
      and (old self).drops(retreat, chain) {
    result is :show(lines) and owns_up(lines)
  }

  lines: List<Text> = match notation.parse_command(line) {
    :quit => return :quit
    :help => help
    :look => @look()
    :nudge => @nudge()
    :hint => @hint()
    :recipe => advice.outline(@commission, @studio.strokes.size)
    :next => @open(@number.checked_add(1))
    :play(number) => @open(number)
    :back(retreat) => @go_back_and_show(retreat)
    :on(chain) => @go_on(chain)
    :back_and_on(retreat, chain) => @go_back_and_on(retreat, chain)
  } catch refused {
    refused.explanation
  }

  :show(lines)
}

pub fn Game.look(self) -> List<Text> {
  heading: List<Text> = ["Commission {@number}: {@commission.scene.title}", ""]
  if @studio.strokes.any(stroke => stroke.is_painted) {
    heading + @painting_and_status()
  } else {
    heading + @status()
  }
}

fn Game.painting_and_status(self) -> List<Text> {
  view.painting(@commission, @studio) + [""] + @status()
}

fn Game.status(self) -> List<Text> {
  if @studio.is_finished() {
    verdict = view.verdict(@commission, @studio, @moves.size, @was_shown_moves)
    return verdict + ["Type next for another commission, recipe to compare, or restart."]
  }

  table_top = view.table_top(@commission, @studio)
  reason = advice.dead_end(@commission, @studio) else return table_top
  table_top + ["", "Dead end: {reason}", "Type undo or restart."]
}

fn Game.open(edit self, wanted: Int?) -> List<Text> {
  if wanted is not some(number) or number < 1 {
    return ["Choose a commission from 1 to {Int.max_value()}, as in: play 7"]
  }

  self = Game(number)
  @look()
}

fn Game.go_on(edit self, chain: Chain) -> List<Text> {
  match chain {
    :moves(moves) => @make_moves(moves)
    :misspelled(misspelling) => fail RefusedLine { explanation: [misspelling.advice] }
  }
}

// Makes all of the line's moves, or none of them.
fn Game.make_moves(edit self, moves: [Move]) -> List<Text> {
  claim succeeds == accepts(old @studio, moves)
  claim if succeeds { @has_moves(old self, old @moves + moves) } else { identical(self, old self) }

  var studio = @studio, report = List<Text>()
  for at, move in moves {
    invariant @studio.after_all(moves[..at]) == studio
    invariant every made in 0..at { is_open_after(@studio, moves[..made]) }

    proof refusal_is_final(@studio, moves, at + 1)
    if studio.is_finished() { fail refusal_of(moves, at, "the painting is finished.") }
    painted_before = studio.strokes.map(stroke => stroke.is_painted)
    studio.apply(move) catch refusal {
      fail refusal_of(moves, at, view.explain(@commission, studio, refusal))
    }

    for part, stroke in studio.strokes {
      if stroke.is_painted and not painted_before[part] {
        report.push("You paint the {view.stroke_name(@commission, part)}.")
      }
    }
  }

  proof moves_join(Studio(@commission.brief), @moves, @studio, moves)
  @studio = studio
  @moves.extend(moves)
  @has_asked_here = false
  if report.is_empty() { @status() } else { report + [""] + @painting_and_status() }
}

fn refusal_of(moves: [Move], at: Size, reason: Str) -> RefusedLine {
  var explanation: List<Text> = ["You can't {notation.write_move(moves[at])}: {reason}"]
  if moves.size > 1 {
    explanation.push(
      "That was move {at + 1} of {moves.size} on the line, so none of them was made."
    )
  }

  RefusedLine { explanation }
}

// The rest of this file states the rules for the claims above, apart from the code.

// This is the game that a command should leave.
spec fn Game.follows(self, before: Game, command: Command) -> Bool {
  match command {
    :on(:moves(moves)) if accepts(before.studio, moves) => @has_moves(before, before.moves + moves)
    :back(:undo(count)) if count <= before.moves.size =>
      @has_moves(before, before.moves[..before.moves.size - count])
    :back(:restart) => @has_moves(before, [])
    :back_and_on(retreat, :moves(moves)) if before.goes_on_after(retreat, moves) =>
      @has_moves(before, before.moves[..before.moves_kept(retreat)] + moves)
    :nudge => identical(self, Game {
      ..before,
      has_asked_here: true,
      was_shown_moves: @was_shown_moves,
    })
      and if before.was_shown_moves {
        @was_shown_moves
      } else {
        before.has_asked_here or not @was_shown_moves
      }
    :hint => identical(self, Game { ..before, hints_given: @hints_given })
    :next if before.number < Int.max_value() => @is_fresh(before.number + 1)
    :play(some(number)) if number >= 1 => @is_fresh(number)
    else => identical(self, before)
  }
}

// This is negative for an undo of more moves than stand.
spec fn Game.moves_kept(self, retreat: Retreat) -> Int {
  match retreat {
    :undo(count) => @moves.size - count
    :restart => 0
  }
}

// The undo or restart can be done, and the moves would be accepted from where it leads.
spec fn Game.goes_on_after(self, retreat: Retreat, moves: [Move]) -> Bool {
  @moves_kept(retreat) >= 0
    and Studio(@commission.brief).after_all(@moves[..@moves_kept(retreat)]) is some(studio)
    and accepts(studio, moves)
}

// The undo or restart could be done alone, but isn't, because of what follows its comma.
spec fn Game.drops(self, retreat: Retreat, chain: Chain) -> Bool {
  @moves_kept(retreat) >= 0 and not (chain is :moves(moves) and @goes_on_after(retreat, moves))
}

spec fn owns_up(reply: [Text]) -> Bool { reply.last() == "Nothing was taken back." }

// The rules allow each move in turn, and none comes after the last stroke.
spec fn accepts(start: Studio, moves: [Move]) -> Bool {
  start.after_all(moves) is not none
    and every made in 0..moves.size { is_open_after(start, moves[..made]) }
}

spec fn is_open_after(start: Studio, moves: [Move]) -> Bool {
  start.after_all(moves) is some(studio) and any stroke in studio.strokes { not stroke.is_painted }
}

// Only the moves have changed, and with them the studio. It's a new place to ask for a nudge.
spec fn Game.has_moves(self, before: Game, moves: [Move]) -> Bool {
  @moves == moves
    and @number == before.number
    and @hints_given == before.hints_given
    and @was_shown_moves == before.was_shown_moves
    and not @has_asked_here
}

spec fn Game.is_fresh(self, number: Int) -> Bool {
  @number == number
    and @moves.size == 0
    and @hints_given == 0
    and not @has_asked_here
    and not @was_shown_moves
}
