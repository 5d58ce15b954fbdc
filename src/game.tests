import random
import ./commission { ink_spent }
import ./fraction { Fraction }

fn Game.say(edit self, line: Str) -> Text {
  :show(lines) = @respond(line) else panic("the game ended")
  lines.join("\n")
}

test "the table shows each dish, the shades to paint and where the pigment is" {
  var game = Game(4)
  expect game.say("g a, w a, paint a").starts_with("You paint the cliff 1/2.\n\n  ┌─")
  expect game.say("w a, d a 1, w c 3") == """
      Dish A    [▒ ]    1 of 2, strength 1/4  <- ready for the peak
      Dish B    [   ]   0 of 3, empty
      Dish C    [~~~ ]  3 of 4, clear water
      To paint  roofs 5/8, walls 3/8, peak 1/4, clouds 1/8
      Inkstick  2 of 3 spoonfuls left
      Pigment   1 ground = 1/4 in dishes + 1/2 on paper + 1/4 in the waste jar
    """
}

test "help names each move and each other command" {
  var game = Game(1)
  named = game.say("help")
    .lines()
    .filter(line => line.starts_with("  "))
    .map(line => line.trim().cut(' ').0)
  expect named.join(" ")
    == "grind water pour paint discard undo restart nudge hint recipe look next play quit"
}

test "help shows that an undo or restart can go on with moves" {
  var game = Game(1)
  expect game.say("help").contains("begin with undo or restart, as in: undo 2, water A\n")
}

test "a refusal says why" {
  var game = Game(1)
  expect game.say("w c") == "You can't water C: there's no dish C."
  expect game.say("p a a") == "You can't pour A A: a dish can't be poured into itself."
  expect game.say("paint a") == "You can't paint A: A is empty."
  expect game.say("w a 3") == "You can't water A 3: A has room for only 2 spoonfuls."
  expect game.say("g b 3") == "You can't grind B 3: the inkstick will make only 2 spoonfuls more."

  _ = game.say("g a, g b, w b 2")
  expect game.say("g a") == "You can't grind A: the inkstick is gone."
  expect game.say("w b") == "You can't water B: B is full."
  expect game.say("d a 2") == "You can't discard A 2: A has only 1 spoonful."
  expect game.say("paint b")
    == "You can't paint B: B is 1/3, which is 1/12 too dark for the hill 1/4."

  _ = game.say("d a, p b a, w a")
  expect game.say("w b, paint b").contains("B is 2/9, which is 1/36 too pale for the hill 1/4.")
}

test "a line with a refused or misspelled move changes nothing" {
  var game = Game(1)
  expect game.say("g a, w a, paint a, w a 2, paint a") == """
    You can't water A 2: A has room for only 1 spoonful.
    That was move 4 of 5 on the line, so none of them was made.
    """
  expect game.say("g a, stir a").starts_with("I don't know that command.")
  expect game == Game(1)
}

test "a finished painting is compared with the recipe, and takes no more moves" {
  var game = Game(1)
  _ = game.say("g b, d b")
  _ = game.say(notation.write_moves(game.commission.recipe))
  expect game.status().join("\n") == """
                            You  Recipe
      Ink ground              2       1
        on paper          31/32   31/32
        in dishes          1/32    1/32
        in the waste jar      1       0
      Moves                  13      11

    You ground 1 spoonful more than the recipe. Could the leftovers have gone further?
    Type next for another commission, recipe to compare, or restart.
    """
  expect game.say("w b") == "You can't water B: the painting is finished."
}

test "undo steps back through every move, from the last stroke to the first grind" {
  var game = Game(6), earlier = List<Game>()
  for move in copy game.commission.recipe {
    earlier.push(game)
    _ = game.say(notation.write_move(move))
  }

  for before in reverse earlier {
    expect game.say("undo").starts_with("You take back: ")
    expect game == before
  }

  expect game.say("undo") == "There's no move to take back."
}

test "undo with a number does what that many undos would" {
  var game = Game(6)
  _ = game.say(notation.write_moves(game.commission.recipe))
  count = each(1..=19)

  var stepwise = copy game
  for _ in 0..count { _ = stepwise.say("undo") }
  taken_back = notation.write_moves(game.moves.last_items(count))
  expect game.say("undo {count}") == "You take back: {taken_back}\n\n{stepwise.status().join("\n")}"
  expect game == stepwise
}

test "undo refuses too many moves, or anything but a count, and changes nothing" {
  var game = Game(1)
  expect game.say("undo 3") == "There's no move to take back."
  expect game.say("undo 0") == "Say how many moves to take back, as in: undo 2"

  _ = game.say("g a, w a, paint a")
  before = copy game
  for count in ["4", "99999999999999999999999"] {
    expect game.say("undo {count}") == "You haven't made that many moves."
  }

  for count in ["0", "two", "1 2", "-1", "+2", "1.5", "99999999999999999999999x"] {
    expect game.say("undo {count}") == "Say how many moves to take back, as in: undo 2"
  }

  expect game == before
  expect game.say("undo 1").starts_with("You take back: paint A\n")
  expect game.say("U 2").starts_with("You take back: grind A, water A\n")
  expect game.say("undo") == "There's no move to take back."
}

const unknown = "I don't know that command. Type help to see them all."
const put_it_first = "Put undo or restart first on the line, as in: undo 2, water A"

test "an undo or restart after a move is a misspelling, and changes nothing" {
  var game = Game(1)
  expect game.say("g a, undo") == put_it_first
  expect game == Game(1)

  _ = game.say("g a, w a")
  before = copy game
  expect game.say("paint a, restart") == put_it_first
  expect game.say("paint a, u 2, w b") == put_it_first
  expect game.say("w b, nudge") == unknown
  expect game == before
}

test "restart gives back the ink and clean dishes" {
  var game = Game(2)
  _ = game.say("g a, w a, paint a, d a")
  _ = game.say("restart")
  expect game == Game(2)
}

// Expects one line to do what its two halves would, with `report` as the first half's whole reply.
fn Game.expect_joined(edit self, line: Str, report: Str) {
  (retreat, some(moves)) = line.cut(',') else panic("the line has no comma")
  var stepwise = copy self
  _ = stepwise.say(retreat)
  reply = stepwise.say(moves)
  expect @say(line) == "{report}\n\n{reply}"
  expect self == stepwise
}

test "an undo goes on with moves, and isn't itself a move to take back" {
  var game = Game(2)
  _ = game.say("g b, w b")
  expect game.say("undo, water B 2") == """
    You take back: water B

      Dish A    [   ]   0 of 3, empty
      Dish B    [▒▒▒ ]  3 of 4, strength 1/3
      To paint  boat 3/4, sail 1/2, shore 1/4, moon 1/6, river 1/12
      Inkstick  2 of 3 spoonfuls left
      Pigment   1 ground = 1 in dishes + 0 on paper + 0 in the waste jar
    """
  game.expect_joined("U , w b, paint b", "You take back: water B 2")
  expect game.say("undo 3").starts_with("You take back: grind B, water B, paint B\n")
  expect game.say("undo") == "There's no move to take back."
}

test "a restart goes on with moves, even when no move stands" {
  var game = Game(3)
  game.expect_joined("restart, w a", "You start again.")
  _ = game.say("g b, w b 2, paint b")
  game.expect_joined("Restart, g a, w a 2", "You start again.")
  expect game.say("undo 3") == "You haven't made that many moves."
  expect game.say("undo 2").starts_with("You take back: grind A, water A 2\n")
  expect game.say("restart") == Game(3).look().join("\n")
}

test "an undo that can't be done says so, whatever follows it" {
  var game = Game(1)
  rest = each("g a", "w a", "w z", "stir", "undo", "")
  expect game.say("undo, {rest}") == "There's no move to take back."
  expect game == Game(1)

  _ = game.say("g a")
  before = copy game
  expect game.say("undo 2, {rest}") == "You haven't made that many moves."
  for undo in ["undo 0", "u +1", "undo 1 1", "undo x"] {
    expect game.say("{undo}, {rest}") == "Say how many moves to take back, as in: undo 2"
  }

  expect game == before
}

test "a finished painting can be undone or restarted with moves, and only moves are counted" {
  var game = Game(1)
  expect game.say("g a, {"w a, paint a, ".repeat(4)}w b, w a, paint a")
    .contains("Moves                  12      11")
  game.expect_joined("undo 3, w a, paint a", "You take back: water B, water A, paint A")
  expect game.say("look").contains("Moves                  11      11")
  game.expect_joined("restart, g b", "You start again.")
}

test "an undo goes on from a dead end, with the ink that it gives back" {
  var game = Game(1)
  expect game.say("g a 2, d a").contains("Dead end")
  game.expect_joined("u 2, g b 2, w b", "You take back: grind A 2, discard A")
  expect not game.say("look").contains("Dead end")
}

test "a refused move is judged from after the undo or restart, and its line costs nothing" {
  var game = asked_once()
  before = copy game
  expect game.say("undo, w b 2")
    == "You can't water B 2: B has room for only 1 spoonful.\nNothing was taken back."
  expect game.say("restart, g a, d b") == """
    You can't discard B: B is empty.
    That was move 2 of 2 on the line, so none of them was made.
    Nothing was taken back.
    """
  expect game == before
}

fn not_taken_back(advice: Str) -> Text { "{advice}\nNothing was taken back." }

test "a missing dish or too large an amount after an undo or restart is a refusal, not a typo" {
  var game = Game(1)
  _ = game.say("g a, w a, paint a")
  expect game.say("restart, water Z") == not_taken_back("You can't water Z: there's no dish Z.")
  expect game.say("undo 2, grind a 9")
    == not_taken_back("You can't grind A 9: A has room for only 1 spoonful.")
  expect game.say("undo 3").starts_with("You take back: grind A, water A, paint A\n")
}

// What may follow the comma, and the advice that it gets.
const typos: List<(Str, Str)> = [
  ("stir", unknown),
  ("watr a", unknown),
  ("w a, nudge", unknown),
  ("look", unknown),
  ("hint", unknown),
  ("quit", unknown),
  ("play 2", unknown),
  ("undo", put_it_first),
  ("restart, w a", put_it_first),
  ("w a, u 2", put_it_first),
  ("w b, restart", put_it_first),
  ("", "Put a move on each side of a comma, as in: grind A, water A"),
  ("w a,", "Put a move on each side of a comma, as in: grind A, water A"),
  ("water", "Name a dish, and perhaps how many spoonfuls, as in: water A 2"),
  ("w a x", "An amount is a few whole spoonfuls, as in: water A 2"),
  ("w a 9, pour a", "Name two dishes, and perhaps how many spoonfuls, as in: pour A B 2"),
]

test "a typo after an undo or restart changes nothing, and says that nothing was taken back" {
  var game = Game(1)
  _ = game.say(each("g a, w a", "g a, w a, paint a", "g b, w b, paint b"))
  if each(false, true) { _ = game.say("nudge") }

  before = copy game
  retreat = each("undo", "u", "undo 2", "u 2", "restart")
  for (typo, advice) in typos {
    expect game.say("{retreat}, {typo}".trim()) == not_taken_back(advice)
    expect game == before
  }
}

test "when no move stands, a typo after a restart still says that nothing was taken back" {
  var game = Game(1)
  expect game.say("restart, watr a") == not_taken_back(unknown)
  expect game.say("undo, watr a") == "There's no move to take back."
}

test "a typo gets just its advice unless it follows an undo or restart that could be done" {
  var game = Game(1)
  _ = game.say("g a")
  for line in ["w a, watr a", "restrt, w a", "restart 2, w a"] { expect game.say(line) == unknown }
  expect game.say("w a, undo") == put_it_first
  expect game.say("undo 2, watr a") == "You haven't made that many moves."
  expect game.say("undo two, watr a") == "Say how many moves to take back, as in: undo 2"
  expect game.say("undo").starts_with("You take back: grind A\n")
}

// Some of these are moves, and the rest are all the ways to get one wrong.
const line_parts: List<Str> = [
  "w a", "w b 2", "g a", "d a", "paint a", "w z", "watr a", "", "g", "w", "p a", "paint", "d",
  "w 1", "w a 0", "hint", "quit", "undo", "u 2", "undo x", "restart",
]

test "I'm told just when an undo or restart that would work alone isn't done" (picks: [u8; 3]) {
  var game = Game(1)
  _ = game.say(each("look", "g a", "g a, w a, paint a"))
  first = each("undo", "U 2", "undo 9", "undo two", "restart", "restart 2", "restrt", "w b")
  parts = picks[..each(1..=3)].map(pick => line_parts[pick % line_parts.size])

  var alone = copy game
  reply_alone = alone.say(first)
  works_alone = reply_alone.starts_with("You take back") or reply_alone.starts_with("Commission")

  before = copy game
  reply = game.say("{first}, {parts.join(", ")}")
  is_done = reply.starts_with("You take back") or reply.starts_with("You start again.")
  expect reply.ends_with("\nNothing was taken back.") == (works_alone and not is_done)
  if works_alone and not is_done { expect game == before }
}

test "hints give the order, and then one more shade each time, even after a restart" {
  var game = Game(3)
  expect game.say("hint").count("...") == 5
  _ = game.say("restart")
  expect game.say("hint") == """
    From clean dishes, the recipe goes like this:

      leaves 1/3  grind B, water B 2, paint B
      stalk 2/9   ...
      grove 1/9   ...
      rock 1/6    ...
      rain 1/12   ...
    """
  for _ in 0..9 { _ = game.say("hint") }
  expect game.say("hint") == game.say("recipe")
}

test "a hint points to nudge while a move stands and the painting is unfinished" {
  var game = Game(1)
  expect not game.say("hint").contains("nudge")

  _ = game.say("g b, w b, paint b")
  expect game.say("hint").ends_with("mist 1/32  ...\n\nType nudge for help from where you are.")
  expect not game.say("recipe").contains("nudge")

  _ = game.say(each("undo 3", "w b, paint b, w b, paint b, w b, paint b, w b, paint b"))
  expect not game.say("hint").contains("nudge")
}

test "typing the recipe as it's shown finishes the painting" {
  var game = Game(each(1..=12))
  for row in game.say("recipe").lines()[2..] {
    (name, moves) = row.trim().cut_text("  ")
    expect game.say(moves else "").starts_with("You paint the {name}.")
  }

  expect game.say("look").contains("It can't be done with less.")
}

test "a dead end is pointed out, until it's undone" {
  var game = Game(1)
  expect game.say("g b 2, w b, d b 2")
    .contains("Dead end: the remaining shades need 31/32 of pigment, and only 2/3 is left.")
  expect not game.say("undo").contains("Dead end")

  _ = game.say("restart")
  expect game.say("g a, w a, g b, w b 2, d a 1, p b a")
    .contains("Dead end: the inkstick is gone, and no dish is dark enough for the pine 1/2.")
}

test "no step of a recipe is a dead end, even with the spare ink thrown away" {
  var game = Game(each(1..=12))
  _ = game.say("g a, d a")
  for move in copy game.commission.recipe {
    expect not game.say(notation.write_move(move)).contains("Dead end")
  }

  expect game.studio.is_finished()
}

test "having exactly enough pigment isn't a dead end" {
  var game = Game(1)
  _ = game.say("g a, d a, g a, w a, paint a, w a, paint a, w a, paint a, w a, paint a, w a")
  expect not game.say("d a 1").contains("Dead end")
  expect game.say("w a").contains("Dead end")
}

test "a dish that's exactly dark enough isn't a dead end, and nor is a painted shade" {
  var game = Game(1)
  expect not game.say("g a, d a, g b, w b").contains("Dead end")
  expect game.say("w b").contains("no dish is dark enough for the pine 1/2.")

  _ = game.say("undo")
  expect not game.say("paint b, w b").contains("Dead end")
}

test "next and play begin another commission afresh" {
  var game = Game(1)
  _ = game.say("g a")
  _ = game.say("hint")
  expect game.say("next").starts_with("Commission 2: Night Fishing")
  expect game == Game(2)

  _ = game.say("play {Int.max_value()}")
  expect game.say(each("next", "play", "play 0", "play x", "play 1 2")).starts_with("Choose a")
  expect game == Game(Int.max_value())
}

test "the picture shows just the parts that are painted" {
  var game = Game(1)
  expect not game.say("look").contains("┌")

  _ = game.say("g a, w a, d a 1, w a, paint a")
  picture = game.say("look").lines().filter(line => line.contains("│")).join("")
  expect ["█", "▓", "▒", "░", "·"].filter(mark => picture.contains(mark)) == ["▓"]
}

test "a shorter way than the recipe's is praised" {
  var game = Game(7)
  reply = game.say(
    "g c, w c 4, paint c, w a, p c a, paint a, p c a, paint a, w c, paint c, g b, w b, paint b"
  )
  expect reply.contains("took fewer moves")
}

test "a nudge names a stroke, and gives its moves when it's asked again" {
  var game = Game(1)
  _ = game.say("g b, w b, paint b")
  expect game.say("nudge") == "Aim for the hill 1/4. You can finish in 8 moves."
  expect game.say("nudge") == """
    Aim for the hill 1/4. You can finish in 8 moves.
    Try: water B, paint B
    """

  _ = game.say("water B, paint B")
  expect game.say("NUDGE") == "Aim for the peak 1/8. You can finish in 6 moves."

  _ = game.say("w b, paint b, w b, paint b, w b")
  expect game.say("nudge") == "Aim for the mist 1/32. You can finish in 1 move."
  expect game.say("nudge") == "Aim for the mist 1/32. You can finish in 1 move.\nTry: paint B"

  _ = game.say("paint B")
  for _ in 0..2 { expect game.say("nudge") == "The painting is finished." }
}

fn Game.expect_nudges(edit self, aim: Str, moves: Str, ending: Str = "") {
  expect @say("nudge") == "Aim for the {aim}{ending}"
  expect @say("nudge") == "Aim for the {aim}\nTry: {moves}{ending}"
}

fn to_match(count: Int) -> Text {
  "\nThat spends more ink than the recipe. To match it, type undo {count}."
}

test "with no way, a nudge says the same each time, and there's no new warning" {
  var game = Game(2)
  expect not game.say("g a, d a, g b, w b 3, d b 1, w b, g a").contains("Dead end")
  for _ in 0..2 {
    expect game.say("nudge") == "I see no short way from here. Type undo 7, and ask again."
  }

  expect not game.say("look").contains("Dead end")
  expect game.say("undo 7").starts_with(
    "You take back: grind A, discard A, grind B, water B 3, discard B 1, water B, grind A\n"
  )
  game.expect_nudges("sail 1/2. You can finish in 11 moves.", "grind B, water B, paint B")
}

test "nudges lead back to a way, and then to one on the recipe's ink" {
  var game = Game(2)
  _ = game.say("g b, w b, paint b, w b 2, paint b, w b 2, paint b")
  expect game.say("nudge") == "I see no short way from here. Type undo 2, and ask again."

  _ = game.say("undo 2")
  game.expect_nudges(
    "river 1/12. You can finish in 9 moves.",
    "grind A, water B 2, paint B",
    to_match(2),
  )

  _ = game.say("u 2")
  game.expect_nudges("boat 3/4. You can finish in 8 moves.", "grind B, paint B")
}

test "a nudge may discard part of a dish, and may go back past several strokes" {
  var game = Game(3)
  _ = game.say("g b, w b 2, paint b, w b 2, paint b, w a, p b a, paint a")
  game.expect_nudges(
    "stalk 2/9. You can finish in 6 moves.",
    "grind B, discard B 2, water B, paint B",
    to_match(5),
  )

  _ = game.say("undo 5")
  expect game.say("nudge") == "Aim for the stalk 2/9. You can finish in 9 moves."
}

test "a nudge follows the recipe where no short way matches its ink" {
  var game = Game(6)
  _ = game.say("w b, d b")
  game.expect_nudges(
    "heron 7/12. You can finish in 19 moves.",
    "grind A, water A, pour A B, water A, pour A B, grind B, paint B",
  )

  _ = game.say("g a, w a, p a b")
  game.expect_nudges(
    "heron 7/12. You can finish in 16 moves.",
    "grind A, water B, pour B A, paint A",
  )

  _ = game.say("restart")
  _ = game.say("g b, w b 2, paint b")
  expect game.say("nudge") == "Aim for the reeds 1/2. You can finish in 11 moves.{to_match(3)}"
}

test "a nudge works with three dishes" {
  var game = Game(5)
  _ = game.say("g c, w c 4, paint c, g b")
  game.expect_nudges("teapot 3/5. You can finish in 8 moves.", "pour C B, paint B")

  _ = game.say("pour C B, paint B")
  game.expect_nudges("cup 2/5. You can finish in 6 moves.", "pour C B, paint B")
}

fn asked_once() -> Game {
  var game = Game(1)
  _ = game.say("g b, w b, paint b")
  _ = game.say("nudge")
  game
}

test "having asked ends when a move, undo, restart, next or play takes effect" {
  var game = asked_once()
  _ = game.say(each("w a", "w a, d a", "undo", "undo 3", "restart", "next", "play 1"))
  expect not game.say("nudge").contains("Try:")
}

test "having asked outlasts refused lines, look, help, hint and recipe" {
  var game = asked_once()
  _ = game.say(
    each(
      "paint b",
      "w a, w c",
      "stir",
      "undo 4",
      "undo 0",
      "play 0",
      "look",
      "help",
      "hint",
      "recipe",
    )
  )
  expect game.say("nudge").ends_with("Try: water B, paint B")
}

const twelve_in_twelve =
  "g b, w b 2, paint b, w b 2, paint b, g a, p b a, paint a, p b a, paint a, g a, paint a"

test "after a nudge has shown moves, a shorter way isn't praised until a commission is opened" {
  var game = Game(12)
  game.expect_nudges("sun 1/3. You can finish in 12 moves.", "grind B, water B 2, paint B")
  for line in ["restart", "undo 12"] {
    _ = game.say(line)
    expect game.say(twelve_in_twelve).contains("It can't be done with less.")
  }

  _ = game.say("play 12")
  expect game.say("nudge") == "Aim for the sun 1/3. You can finish in 12 moves."
  expect game.say(twelve_in_twelve).contains("The pupil outdoes the master.")
}

test "going back and on ends having asked, but doesn't bring the praise back" {
  var game = Game(12)
  _ = game.say("g b")
  expect game.say("nudge") == "Aim for the sun 1/3. You can finish in 11 moves."
  game.expect_joined("undo, g b", "You take back: grind B")
  game.expect_nudges("sun 1/3. You can finish in 11 moves.", "water B 2, paint B")
  game.expect_joined("restart, {twelve_in_twelve}", "You start again.")
  expect game.say("look").contains("It can't be done with less.")
}

test "asking twice costs no praise if no moves were shown" {
  var game = Game(12)
  _ = game.say("g b 4, d b")
  for _ in 0..2 { expect game.say("nudge").starts_with("I see no short way") }

  _ = game.say("restart")
  _ = game.say(twelve_in_twelve)
  for _ in 0..2 { expect game.say("nudge") == "The painting is finished." }
  expect game.say("look").contains("The pupil outdoes the master.")
}

const typed_lines: List<Str> = [
  "g a",
  "g b 2",
  "w a",
  "w b",
  "w c 2",
  "p a b",
  "p b a",
  "p b c 2",
  "p c a",
  "paint a",
  "paint b",
  "paint c",
  "d a",
  "d b 1",
  "w a, paint a",
  "w b, p b a, paint a",
  "undo",
  "undo 3",
  "undo, w a",
  "u 2, p a b, paint b",
  "restart, g a 3",
  "look",
  "hint",
  "",
  "w z",
]

test "whatever is typed, the table is what the moves so far would leave" (seed: u32) {
  var rng = random.new(seed), game = Game(rng.between(1, 8))
  for _ in 0..100 {
    _ = game.say(typed_lines[rng.below(typed_lines.size)])
    expect game.studio == replay(game.commission.brief, game.moves)

    ledger = game.studio.ledger()
    expect ledger.in_dishes.plus(ledger.on_paper).plus(ledger.wasted)
      == Fraction.of(ink_spent(game.moves))
  }
}
