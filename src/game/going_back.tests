// ---- An undo or restart alone on its line ----

test "undo steps back through every move, from the last stroke to the first grind" {
  var game = Game(6), earlier = List<Game>()
  for move in copy game.commission.recipe {
    earlier.push(game)
    _ = game.say(notation.write_move(move))
  }

  for before in reverse earlier {
    expect game.say("undo").starts_with("You take back: ")
    expect game == before
  }

  expect game.say("undo") == "There's no move to take back."
}

test "undo with a number does what that many undos would" {
  var game = Game(6)
  _ = game.say(notation.write_moves(game.commission.recipe))
  count = each(1..=19)

  var stepwise = copy game
  for _ in 0..count { _ = stepwise.say("undo") }
  taken_back = notation.write_moves(game.moves.last_items(count))
  expect game.say("undo {count}") == "You take back: {taken_back}\n\n{stepwise.status().join("\n")}"
  expect game == stepwise
}

test "undo refuses too many moves, or anything but a count, and changes nothing" {
  var game = Game(1)
  expect game.say("undo 3") == "There's no move to take back."
  expect game.say("undo 0") == "Say how many moves to take back, as in: undo 2"

  _ = game.say("g a, w a, paint a")
  before = copy game
  for count in ["4", "99999999999999999999999"] {
    expect game.say("undo {count}") == "You haven't made that many moves."
  }

  for count in ["0", "two", "1 2", "-1", "+2", "1.5", "99999999999999999999999x"] {
    expect game.say("undo {count}") == "Say how many moves to take back, as in: undo 2"
  }

  expect game == before
  expect game.say("undo 1").starts_with("You take back: paint A\n")
  expect game.say("U 2").starts_with("You take back: grind A, water A\n")
  expect game.say("undo") == "There's no move to take back."
}

test "restart gives back the ink and clean dishes" {
  var game = Game(2)
  _ = game.say("g a, w a, paint a, d a")
  _ = game.say("restart")
  expect game == Game(2)
}

// ---- An undo or restart that goes on with moves ----

test "an undo goes on with moves, and isn't itself a move to take back" {
  var game = Game(2)
  _ = game.say("g b, w b")
  expect game.say("undo, water B 2") == """
    You take back: water B

      Dish A    [   ]   0 of 3, empty
      Dish B    [▒▒▒ ]  3 of 4, strength 1/3
      To paint  boat 3/4, sail 1/2, shore 1/4, moon 1/6, river 1/12
      Inkstick  2 of 3 spoonfuls left
      Pigment   1 ground = 1 in dishes + 0 on paper + 0 in the waste jar
    """
  game.expect_joined("U , w b, paint b", "You take back: water B 2")
  expect game.say("undo 3").starts_with("You take back: grind B, water B, paint B\n")
  expect game.say("undo") == "There's no move to take back."
}

test "a restart goes on with moves, even when no move stands" {
  var game = Game(3)
  game.expect_joined("restart, w a", "You start again.")
  _ = game.say("g b, w b 2, paint b")
  game.expect_joined("Restart, g a, w a 2", "You start again.")
  expect game.say("undo 3") == "You haven't made that many moves."
  expect game.say("undo 2").starts_with("You take back: grind A, water A 2\n")
  expect game.say("restart") == Game(3).look().join("\n")
}

test "a finished painting can be undone or restarted with moves, and only moves are counted" {
  var game = Game(1)
  expect game.say("g a, {"w a, paint a, ".repeat(4)}w b, w a, paint a")
    .contains("Moves                  12      11")
  game.expect_joined("undo 3, w a, paint a", "You take back: water B, water A, paint A")
  expect game.say("look").contains("Moves                  11      11")
  game.expect_joined("restart, g b", "You start again.")
}

test "an undo goes on from a dead end, with the ink that it gives back" {
  var game = Game(1)
  expect game.say("g a 2, d a").contains("Dead end")
  game.expect_joined("u 2, g b 2, w b", "You take back: grind A 2, discard A")
  expect not game.say("look").contains("Dead end")
}

// ---- A line that's refused or misspelled, with an undo or restart in it ----

const put_it_first = "Put undo or restart first on the line, as in: undo 2, water A"

fn not_taken_back(advice: Str) -> Text { "{advice}\nNothing was taken back." }

test "an undo or restart after a move is a misspelling, and changes nothing" {
  var game = Game(1)
  expect game.say("g a, undo") == put_it_first
  expect game == Game(1)

  _ = game.say("g a, w a")
  before = copy game
  expect game.say("paint a, restart") == put_it_first
  expect game.say("paint a, u 2, w b") == put_it_first
  expect game.say("w b, nudge") == unknown
  expect game == before
}

test "an undo that can't be done says so, whatever follows it" {
  var game = Game(1)
  rest = each("g a", "w a", "w z", "stir", "undo", "")
  expect game.say("undo, {rest}") == "There's no move to take back."
  expect game == Game(1)

  _ = game.say("g a")
  before = copy game
  expect game.say("undo 2, {rest}") == "You haven't made that many moves."
  for undo in ["undo 0", "u +1", "undo 1 1", "undo x"] {
    expect game.say("{undo}, {rest}") == "Say how many moves to take back, as in: undo 2"
  }

  expect game == before
}

test "a refused move is judged from after the undo or restart, and its line costs nothing" {
  var game = asked_once()
  before = copy game
  expect game.say("undo, w b 2")
    == "You can't water B 2: B has room for only 1 spoonful.\nNothing was taken back."
  expect game.say("restart, g a, d b") == """
    You can't discard B: B is empty.
    That was move 2 of 2 on the line, so none of them was made.
    Nothing was taken back.
    """
  expect game == before
}

test "a missing dish or too large an amount after an undo or restart is a refusal, not a typo" {
  var game = Game(1)
  _ = game.say("g a, w a, paint a")
  expect game.say("restart, water Z") == not_taken_back("You can't water Z: there's no dish Z.")
  expect game.say("undo 2, grind a 9")
    == not_taken_back("You can't grind A 9: A has room for only 1 spoonful.")
  expect game.say("undo 3").starts_with("You take back: grind A, water A, paint A\n")
}

// What may follow the comma, and the advice that it gets.
const typos: List<(Str, Str)> = [
  ("stir", unknown),
  ("watr a", unknown),
  ("w a, nudge", unknown),
  ("look", unknown),
  ("hint", unknown),
  ("quit", unknown),
  ("play 2", unknown),
  ("undo", put_it_first),
  ("restart, w a", put_it_first),
  ("w a, u 2", put_it_first),
  ("w b, restart", put_it_first),
  ("", "Put a move on each side of a comma, as in: grind A, water A"),
  ("w a,", "Put a move on each side of a comma, as in: grind A, water A"),
  ("water", "Name a dish, and perhaps how many spoonfuls, as in: water A 2"),
  ("w a x", "An amount is a few whole spoonfuls, as in: water A 2"),
  ("w a 9, pour a", "Name two dishes, and perhaps how many spoonfuls, as in: pour A B 2"),
]

test "a typo after an undo or restart changes nothing, and says that nothing was taken back" {
  var game = Game(1)
  _ = game.say(each("g a, w a", "g a, w a, paint a", "g b, w b, paint b"))
  if each(false, true) { _ = game.say("nudge") }

  before = copy game
  retreat = each("undo", "u", "undo 2", "u 2", "restart")
  for (typo, advice) in typos {
    expect game.say("{retreat}, {typo}".trim()) == not_taken_back(advice)
    expect game == before
  }
}

test "when no move stands, a typo after a restart still says that nothing was taken back" {
  var game = Game(1)
  expect game.say("restart, watr a") == not_taken_back(unknown)
  expect game.say("undo, watr a") == "There's no move to take back."
}

test "a typo gets just its advice unless it follows an undo or restart that could be done" {
  var game = Game(1)
  _ = game.say("g a")
  for line in ["w a, watr a", "restrt, w a", "restart 2, w a"] { expect game.say(line) == unknown }
  expect game.say("w a, undo") == put_it_first
  expect game.say("undo 2, watr a") == "You haven't made that many moves."
  expect game.say("undo two, watr a") == "Say how many moves to take back, as in: undo 2"
  expect game.say("undo").starts_with("You take back: grind A\n")
}

// Some of these are moves, and the rest are all the ways to get one wrong.
const line_parts: List<Str> = [
  "w a", "w b 2", "g a", "d a", "paint a", "w z", "watr a", "", "g", "w", "p a", "paint", "d",
  "w 1", "w a 0", "hint", "quit", "undo", "u 2", "undo x", "restart",
]

test "I'm told just when an undo or restart that would work alone isn't done" (picks: [u8; 3]) {
  var game = Game(1)
  _ = game.say(each("look", "g a", "g a, w a, paint a"))
  first = each("undo", "U 2", "undo 9", "undo two", "restart", "restart 2", "restrt", "w b")
  parts = picks[..each(1..=3)].map(pick => line_parts[pick % line_parts.size])

  var alone = copy game
  reply_alone = alone.say(first)
  works_alone = reply_alone.starts_with("You take back") or reply_alone.starts_with("Commission")

  before = copy game
  reply = game.say("{first}, {parts.join(", ")}")
  is_done = reply.starts_with("You take back") or reply.starts_with("You start again.")
  expect reply.ends_with("\nNothing was taken back.") == (works_alone and not is_done)
  if works_alone and not is_done { expect game == before }
}
