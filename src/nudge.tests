import ./book

fn advice_after(number: book.Number, line: Str) -> Text {
  commission = book.commission(number)
  made = notation.parse_moves(line)
  match advise(commission, made, replay(commission.brief, made)) {
    :finished => "finished"
    :on_course(way) => "{way.size} moves"
    :wasteful(way, count) => "{way.size} moves, or undo {count}"
    :lost(count) => "undo {count}"
  }
}

test "the rest of the recipe is a way, however its dishes were reached" {
  expect advice_after(6, "w b, d b") == "19 moves"
  expect advice_after(6, "g a, w a, p a b") == "16 moves"
  expect advice_after(6, "g b, w b, w a 3, d a 1, d a, p b a") == "16 moves"
}

test "it isn't one if the inkstick or a dish differs" {
  commission = book.commission(6)
  made = notation.parse_moves(each("g a, d a", "w b", "g a, w a, p a b, w b", "g a, p a b, w a"))
  expect rests_of_recipe(commission, replay(commission.brief, made)).is_empty()
}

test "a short way is chosen over the recipe if it's better" {
  expect book.commission(12).recipe.size == 13
  expect advice_after(12, "w a, d a") == "12 moves"
}

test "with no way, it's back to the latest stroke that has one, or else to the start" {
  expect advice_after(2, "g b, w b, paint b, w b 2, paint b, w b 2, paint b") == "undo 2"
  expect advice_after(2, "g a, d a, g b, w b 3, d b 1, w b, g a") == "undo 7"
}

test "with a wasteful way, it's back to the latest stroke that has one on the recipe's ink" {
  expect advice_after(2, "g b, w b, paint b, w b 2, paint b") == "9 moves, or undo 2"
  expect advice_after(3, "g b, w b 2, paint b, w b 2, paint b, w a, p b a, paint a")
    == "6 moves, or undo 5"
  expect advice_after(6, "g b, w b 2, paint b") == "11 moves, or undo 3"
  expect advice_after(1, "g a, d a, g a, w a, paint a, w a") == "7 moves, or undo 6"
}

test "a finished painting needs no advice" {
  expect advice_after(1, notation.write_moves(book.commission(1).recipe)) == "finished"
}

test "the check refuses a way that stops short, breaks a rule, runs on or takes too much ink" {
  commission = book.commission(1)
  (start, recipe) = (Studio(commission.brief), commission.recipe)
  expect is_way(start, recipe, 1)
  expect not is_way(start, recipe, 0)
  expect not is_way(start, recipe[..recipe.size - 1], 1)
  expect not is_way(start, recipe[1..], 1)
  expect not is_way(start, recipe + [Move.water(1, 1)], 1)
}
