// Undo and restart are tested in game/going_back.tests, and hints and nudges in
// game/guidance.tests. The helpers at the top are those that more than one of the three files use.
import random
import ./commission { ink_spent }
import ./fraction { Fraction }

fn Game.say(edit self, line: Str) -> Text {
  :show(lines) = @respond(line) else panic("the game ended")
  lines.join("\n")
}

const unknown = "I don't know that command. Type help to see them all."

// A game with three moves made, in which a nudge has been asked for once.
fn asked_once() -> Game {
  var game = Game(1)
  _ = game.say("g b, w b, paint b")
  _ = game.say("nudge")
  game
}

// Expects one line to do what its two halves would, with `report` as the first half's whole reply.
fn Game.expect_joined(edit self, line: Str, report: Str) {
  (retreat, some(moves)) = line.cut(',') else panic("the line has no comma")
  var stepwise = copy self
  _ = stepwise.say(retreat)
  reply = stepwise.say(moves)
  expect @say(line) == "{report}\n\n{reply}"
  expect self == stepwise
}

// ---- What the screen shows ----

test "the table shows each dish, the shades to paint and where the pigment is" {
  var game = Game(4)
  expect game.say("g a, w a, paint a").starts_with("You paint the cliff 1/2.\n\n  ┌─")
  expect game.say("w a, d a 1, w c 3") == """
      Dish A    [▒ ]    1 of 2, strength 1/4  <- ready for the peak
      Dish B    [   ]   0 of 3, empty
      Dish C    [~~~ ]  3 of 4, clear water
      To paint  roofs 5/8, walls 3/8, peak 1/4, clouds 1/8
      Inkstick  2 of 3 spoonfuls left
      Pigment   1 ground = 1/4 in dishes + 1/2 on paper + 1/4 in the waste jar
    """
}

test "the picture shows just the parts that are painted" {
  var game = Game(1)
  expect not game.say("look").contains("┌")

  _ = game.say("g a, w a, d a 1, w a, paint a")
  picture = game.say("look").lines().filter(line => line.contains("│")).join("")
  expect ["█", "▓", "▒", "░", "·"].filter(mark => picture.contains(mark)) == ["▓"]
}

test "help names each move and each other command" {
  var game = Game(1)
  named = game.say("help")
    .lines()
    .filter(line => line.starts_with("  "))
    .map(line => line.trim().cut(' ').0)
  expect named.join(" ")
    == "grind water pour paint discard undo restart nudge hint recipe look next play quit"
}

test "help shows that an undo or restart can go on with moves" {
  var game = Game(1)
  expect game.say("help").contains("begin with undo or restart, as in: undo 2, water A\n")
}

// ---- Moves that are refused ----

test "a refusal says why" {
  var game = Game(1)
  expect game.say("w c") == "You can't water C: there's no dish C."
  expect game.say("p a a") == "You can't pour A A: a dish can't be poured into itself."
  expect game.say("paint a") == "You can't paint A: A is empty."
  expect game.say("w a 3") == "You can't water A 3: A has room for only 2 spoonfuls."
  expect game.say("g b 3") == "You can't grind B 3: the inkstick will make only 2 spoonfuls more."

  _ = game.say("g a, g b, w b 2")
  expect game.say("g a") == "You can't grind A: the inkstick is gone."
  expect game.say("w b") == "You can't water B: B is full."
  expect game.say("d a 2") == "You can't discard A 2: A has only 1 spoonful."
  expect game.say("paint b")
    == "You can't paint B: B is 1/3, which is 1/12 too dark for the hill 1/4."

  _ = game.say("d a, p b a, w a")
  expect game.say("w b, paint b").contains("B is 2/9, which is 1/36 too pale for the hill 1/4.")
}

test "a line with a refused or misspelled move changes nothing" {
  var game = Game(1)
  expect game.say("g a, w a, paint a, w a 2, paint a") == """
    You can't water A 2: A has room for only 1 spoonful.
    That was move 4 of 5 on the line, so none of them was made.
    """
  expect game.say("g a, stir a").starts_with("I don't know that command.")
  expect game == Game(1)
}

// ---- Finishing a painting, and opening another ----

test "a finished painting is compared with the recipe, and takes no more moves" {
  var game = Game(1)
  _ = game.say("g b, d b")
  _ = game.say(notation.write_moves(game.commission.recipe))
  expect game.status().join("\n") == """
                            You  Recipe
      Ink ground              2       1
        on paper          31/32   31/32
        in dishes          1/32    1/32
        in the waste jar      1       0
      Moves                  13      11

    You ground 1 spoonful more than the recipe. Could the leftovers have gone further?
    Type next for another commission, recipe to compare, or restart.
    """
  expect game.say("w b") == "You can't water B: the painting is finished."
}

test "a shorter way than the recipe's is praised" {
  var game = Game(7)
  reply = game.say(
    "g c, w c 4, paint c, w a, p c a, paint a, p c a, paint a, w c, paint c, g b, w b, paint b"
  )
  expect reply.contains("took fewer moves")
}

test "next and play begin another commission afresh" {
  var game = Game(1)
  _ = game.say("g a")
  _ = game.say("hint")
  expect game.say("next").starts_with("Commission 2: Night Fishing")
  expect game == Game(2)

  _ = game.say("play {Int.max_value()}")
  expect game.say(each("next", "play", "play 0", "play x", "play 1 2")).starts_with("Choose a")
  expect game == Game(Int.max_value())
}

// ---- Dead ends ----

test "a dead end is pointed out, until it's undone" {
  var game = Game(1)
  expect game.say("g b 2, w b, d b 2")
    .contains("Dead end: the remaining shades need 31/32 of pigment, and only 2/3 is left.")
  expect not game.say("undo").contains("Dead end")

  _ = game.say("restart")
  expect game.say("g a, w a, g b, w b 2, d a 1, p b a")
    .contains("Dead end: the inkstick is gone, and no dish is dark enough for the pine 1/2.")
}

test "no step of a recipe is a dead end, even with the spare ink thrown away" {
  var game = Game(each(1..=12))
  _ = game.say("g a, d a")
  for move in copy game.commission.recipe {
    expect not game.say(notation.write_move(move)).contains("Dead end")
  }

  expect game.studio.is_finished()
}

test "having exactly enough pigment isn't a dead end" {
  var game = Game(1)
  _ = game.say("g a, d a, g a, w a, paint a, w a, paint a, w a, paint a, w a, paint a, w a")
  expect not game.say("d a 1").contains("Dead end")
  expect game.say("w a").contains("Dead end")
}

test "a dish that's exactly dark enough isn't a dead end, and nor is a painted shade" {
  var game = Game(1)
  expect not game.say("g a, d a, g b, w b").contains("Dead end")
  expect game.say("w b").contains("no dish is dark enough for the pine 1/2.")

  _ = game.say("undo")
  expect not game.say("paint b, w b").contains("Dead end")
}

// ---- Lines of every kind, at random ----

const typed_lines: List<Str> = [
  "g a",
  "g b 2",
  "w a",
  "w b",
  "w c 2",
  "p a b",
  "p b a",
  "p b c 2",
  "p c a",
  "paint a",
  "paint b",
  "paint c",
  "d a",
  "d b 1",
  "w a, paint a",
  "w b, p b a, paint a",
  "undo",
  "undo 3",
  "undo, w a",
  "u 2, p a b, paint b",
  "restart, g a 3",
  "look",
  "hint",
  "",
  "w z",
]

test "whatever is typed, the table is what the moves so far would leave" (seed: u32) {
  var rng = random.new(seed), game = Game(rng.between(1, 8))
  for _ in 0..100 {
    _ = game.say(typed_lines[rng.below(typed_lines.size)])
    expect game.studio == replay(game.commission.brief, game.moves)

    ledger = game.studio.ledger()
    expect ledger.in_dishes.plus(ledger.on_paper).plus(ledger.wasted)
      == Fraction.of(ink_spent(game.moves))
  }
}
