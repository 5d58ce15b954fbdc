type Lettered = Size where it < 26

test "moves are read in either case, with short verbs and loose spacing" {
  expect parse_moves("Grind A,w b 3 ,\tP a  C 2, paint c, d a, discard b 1") == [
    Move.grind(0, 1),
    :water(1, 3),
    :pour(0, 2, 2),
    :paint(2),
    :discard(0, none),
    :discard(1, 1),
  ]
}

test "each command, in each of its spellings" {
  expect parse_command(each("quit", "q", "exit", " QUIT ")) == :quit
  expect parse_command(each("help", "?")) == :help
  expect parse_command(each("look", "L", "", " \t")) == :look
  expect parse_command(each("Undo", "u", "undo 1")) == :back(:undo(1))
  expect parse_command(each("undo 12", "U  012")) == :back(:undo(12))
  expect parse_command("restart") == :back(:restart)
  expect parse_command(each("nudge", "NUDGE")) == :nudge
  expect parse_command("hint") == :hint
  expect parse_command("recipe") == :recipe
  expect parse_command(each("next", "n")) == :next
  expect parse_command("Play 7") == :play(7)
  expect parse_command("G a, w a") == :on(:moves([:grind(0, 1), :water(0, 1)]))
}

test "a line with anything but moves beside its moves is misspelled" {
  expect parse_command(each("w b, nudge", "look, g a", "g a, stir, w a"))
    == :on(:misspelled(:unknown_verb))
}

test "a comma is part of a bad number after play, unless it's joined to the word" {
  expect parse_command(each("play 1,000", "play 2, g a", "play , g a")) == :play(none)
  expect parse_command(each("play, g a", "quit,", "quit ,")) == :on(:misspelled(:unknown_verb))
}

test "an undo or restart may go on with moves" {
  moves = Chain.moves([:grind(0, 1), :water(1, 2)])
  expect parse_command(each("undo, g a, w b 2", "U ,G A,W B 2")) == :back_and_on(:undo(1), moves)
  expect parse_command(each("undo 3, g a, w b 2", "u 3,g a, w b 2"))
    == :back_and_on(:undo(3), moves)
  expect parse_command(" Restart\t, g a, w b 2") == :back_and_on(:restart, moves)
}

test "an undo or restart is misplaced only after a comma" {
  late = each("undo", "U", "u 2", "undo 0", "Restart", "restart now")
  expect parse_command("g a,{late}{each("", ", w b", ", stir")}") == :on(:misspelled(:late_undo))
  expect parse_command(each("restart now", "restart 2, g a", "stir, undo", "g a, undone"))
    == :on(:misspelled(:unknown_verb))
}

test "a line that should be only moves can't be another command" {
  expect parse_moves(each("undo, w a", "restart", "look")) fails :unknown_verb
}

test "each misspelling" {
  expect parse_moves("stir a") fails :unknown_verb
  expect parse_moves("grind a,") fails :missing_move
  expect parse_moves("grind {each("1", "ab", "é", "?")}") fails :bad_dish
  expect parse_moves("water a {each("0", "-1", "1/2", "99999999999999999999")}") fails :bad_amount
  expect parse_moves("grind") fails :bad_grind
  expect parse_moves("water a 1 2") fails :bad_water
  expect parse_moves("pour a") fails :bad_pour
  expect parse_moves("paint a 2") fails :bad_paint
  expect parse_moves("discard") fails :bad_discard
}

test "what's written reads back the same" (dish: Lettered, other: Lettered, spoons: Spoons) {
  moves: List<Move> = [
    :grind(dish, spoons),
    :water(dish, spoons),
    :pour(dish, other, spoons),
    :paint(dish),
    :discard(dish, spoons),
    :discard(dish, none),
  ]
  expect parse_moves(write_moves(moves)) == moves
}
