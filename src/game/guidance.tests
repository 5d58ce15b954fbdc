// ---- Hints, and the whole recipe ----

test "hints give the order, and then one more shade each time, even after a restart" {
  var game = Game(3)
  expect game.say("hint").count("...") == 5
  _ = game.say("restart")
  expect game.say("hint") == """
    From clean dishes, the recipe goes like this:

      leaves 1/3  grind B, water B 2, paint B
      stalk 2/9   ...
      grove 1/9   ...
      rock 1/6    ...
      rain 1/12   ...
    """
  for _ in 0..9 { _ = game.say("hint") }
  expect game.say("hint") == game.say("recipe")
}

test "a hint points to nudge while a move stands and the painting is unfinished" {
  var game = Game(1)
  expect not game.say("hint").contains("nudge")

  _ = game.say("g b, w b, paint b")
  expect game.say("hint").ends_with("mist 1/32  ...\n\nType nudge for help from where you are.")
  expect not game.say("recipe").contains("nudge")

  _ = game.say(each("undo 3", "w b, paint b, w b, paint b, w b, paint b, w b, paint b"))
  expect not game.say("hint").contains("nudge")
}

test "typing the recipe as it's shown finishes the painting" {
  var game = Game(each(1..=12))
  for row in game.say("recipe").lines()[2..] {
    (name, moves) = row.trim().cut_text("  ")
    expect game.say(moves else "").starts_with("You paint the {name}.")
  }

  expect game.say("look").contains("It can't be done with less.")
}

// ---- What a nudge says ----

fn Game.expect_nudges(edit self, aim: Str, moves: Str, ending: Str = "") {
  expect @say("nudge") == "Aim for the {aim}{ending}"
  expect @say("nudge") == "Aim for the {aim}\nTry: {moves}{ending}"
}

fn to_match(count: Int) -> Text {
  "\nThat spends more ink than the recipe. To match it, type undo {count}."
}

test "a nudge names a stroke, and gives its moves when it's asked again" {
  var game = Game(1)
  _ = game.say("g b, w b, paint b")
  expect game.say("nudge") == "Aim for the hill 1/4. You can finish in 8 moves."
  expect game.say("nudge") == """
    Aim for the hill 1/4. You can finish in 8 moves.
    Try: water B, paint B
    """

  _ = game.say("water B, paint B")
  expect game.say("NUDGE") == "Aim for the peak 1/8. You can finish in 6 moves."

  _ = game.say("w b, paint b, w b, paint b, w b")
  expect game.say("nudge") == "Aim for the mist 1/32. You can finish in 1 move."
  expect game.say("nudge") == "Aim for the mist 1/32. You can finish in 1 move.\nTry: paint B"

  _ = game.say("paint B")
  for _ in 0..2 { expect game.say("nudge") == "The painting is finished." }
}

test "with no way, a nudge says the same each time, and there's no new warning" {
  var game = Game(2)
  expect not game.say("g a, d a, g b, w b 3, d b 1, w b, g a").contains("Dead end")
  for _ in 0..2 {
    expect game.say("nudge") == "I see no short way from here. Type undo 7, and ask again."
  }

  expect not game.say("look").contains("Dead end")
  expect game.say("undo 7").starts_with(
    "You take back: grind A, discard A, grind B, water B 3, discard B 1, water B, grind A\n"
  )
  game.expect_nudges("sail 1/2. You can finish in 11 moves.", "grind B, water B, paint B")
}

test "nudges lead back to a way, and then to one on the recipe's ink" {
  var game = Game(2)
  _ = game.say("g b, w b, paint b, w b 2, paint b, w b 2, paint b")
  expect game.say("nudge") == "I see no short way from here. Type undo 2, and ask again."

  _ = game.say("undo 2")
  game.expect_nudges(
    "river 1/12. You can finish in 9 moves.",
    "grind A, water B 2, paint B",
    to_match(2),
  )

  _ = game.say("u 2")
  game.expect_nudges("boat 3/4. You can finish in 8 moves.", "grind B, paint B")
}

test "a nudge may discard part of a dish, and may go back past several strokes" {
  var game = Game(3)
  _ = game.say("g b, w b 2, paint b, w b 2, paint b, w a, p b a, paint a")
  game.expect_nudges(
    "stalk 2/9. You can finish in 6 moves.",
    "grind B, discard B 2, water B, paint B",
    to_match(5),
  )

  _ = game.say("undo 5")
  expect game.say("nudge") == "Aim for the stalk 2/9. You can finish in 9 moves."
}

test "a nudge follows the recipe where no short way matches its ink" {
  var game = Game(6)
  _ = game.say("w b, d b")
  game.expect_nudges(
    "heron 7/12. You can finish in 19 moves.",
    "grind A, water A, pour A B, water A, pour A B, grind B, paint B",
  )

  _ = game.say("g a, w a, p a b")
  game.expect_nudges(
    "heron 7/12. You can finish in 16 moves.",
    "grind A, water B, pour B A, paint A",
  )

  _ = game.say("restart")
  _ = game.say("g b, w b 2, paint b")
  expect game.say("nudge") == "Aim for the reeds 1/2. You can finish in 11 moves.{to_match(3)}"
}

test "a nudge works with three dishes" {
  var game = Game(5)
  _ = game.say("g c, w c 4, paint c, g b")
  game.expect_nudges("teapot 3/5. You can finish in 8 moves.", "pour C B, paint B")

  _ = game.say("pour C B, paint B")
  game.expect_nudges("cup 2/5. You can finish in 6 moves.", "pour C B, paint B")
}

// ---- How long having asked for a nudge lasts ----

test "having asked ends when a move, undo, restart, next or play takes effect" {
  var game = asked_once()
  _ = game.say(each("w a", "w a, d a", "undo", "undo 3", "restart", "next", "play 1"))
  expect not game.say("nudge").contains("Try:")
}

test "having asked outlasts refused lines, look, help, hint and recipe" {
  var game = asked_once()
  _ = game.say(
    each(
      "paint b",
      "w a, w c",
      "stir",
      "undo 4",
      "undo 0",
      "play 0",
      "look",
      "help",
      "hint",
      "recipe",
    )
  )
  expect game.say("nudge").ends_with("Try: water B, paint B")
}

// ---- The praise that a nudge costs ----

const twelve_in_twelve =
  "g b, w b 2, paint b, w b 2, paint b, g a, p b a, paint a, p b a, paint a, g a, paint a"

test "after a nudge has shown moves, a shorter way isn't praised until a commission is opened" {
  var game = Game(12)
  game.expect_nudges("sun 1/3. You can finish in 12 moves.", "grind B, water B 2, paint B")
  for line in ["restart", "undo 12"] {
    _ = game.say(line)
    expect game.say(twelve_in_twelve).contains("It can't be done with less.")
  }

  _ = game.say("play 12")
  expect game.say("nudge") == "Aim for the sun 1/3. You can finish in 12 moves."
  expect game.say(twelve_in_twelve).contains("The pupil outdoes the master.")
}

test "going back and on ends having asked, but doesn't bring the praise back" {
  var game = Game(12)
  _ = game.say("g b")
  expect game.say("nudge") == "Aim for the sun 1/3. You can finish in 11 moves."
  game.expect_joined("undo, g b", "You take back: grind B")
  game.expect_nudges("sun 1/3. You can finish in 11 moves.", "water B 2, paint B")
  game.expect_joined("restart, {twelve_in_twelve}", "You start again.")
  expect game.say("look").contains("It can't be done with less.")
}

test "asking twice costs no praise if no moves were shown" {
  var game = Game(12)
  _ = game.say("g b 4, d b")
  for _ in 0..2 { expect game.say("nudge").starts_with("I see no short way") }

  _ = game.say("restart")
  _ = game.say(twelve_in_twelve)
  for _ in 0..2 { expect game.say("nudge") == "The painting is finished." }
  expect game.say("look").contains("The pupil outdoes the master.")
}
