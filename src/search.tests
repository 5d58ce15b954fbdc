import ./book
import ./commission { replay }
import ./notation

fn studio_after(number: book.Number, made: Str) -> Studio {
  moves = if made.is_empty() { List<Move>() } else { notation.parse_moves(made) }
  replay(book.commission(number).brief, moves)
}

// Gives the length of the best short way and its moves up to the first stroke, once the studio's
// own rules have confirmed that it finishes the painting.
fn found(number: book.Number, made: Str, ink: Int) -> Text {
  var studio = studio_after(number, made)
  way = best_short_way(studio, ink) else return "none"
  for move in way { studio.apply(move) }
  expect studio.is_finished()

  stroke = way.find_where(move => move is :paint(_)) else panic("a way ends with a stroke")
  "{way.size}: {notation.write_moves(way[..stroke + 1])}"
}

test "the best way has the fewest moves, and ties go by the soonest stroke and the alphabet" {
  expect found(1, "", 2) == "11: grind A, water A, paint A"
  expect found(2, "", 3) == "11: grind B, water B, paint B"
  expect found(12, "", 4) == "12: grind B, water B 2, paint B"
  expect found(5, "g c, w c 4, paint c, g b", 1) == "8: pour C B, paint B"
}

test "saving ink comes before saving moves" {
  // The spare spoonful would finish this one in 12.
  expect found(4, "", 3).starts_with("14: ")
}

test "a way may need all three moves before a stroke, and all the ink" {
  made = "g b, w b 2, paint b, w b 2, paint b, w a, p b a, paint a"
  expect found(3, made, 1) == "6: grind B, discard B 2, water B, paint B"
  expect found(3, made, 0) == "none"
}

test "there may be no short way, with pigment enough and ink to grind" {
  expect found(2, "g b, w b, paint b, w b 2, paint b, w b 2, paint b", 2) == "none"
}

test "a search's moves do just what the studio's do" (picks: List<u8>) {
  var studio = studio_after(5, ""), search = Search(studio, studio.ink_left())
  var position = search.start
  for pick in picks.first_items(max_other_moves * max_strokes) {
    var allowed = List<(Studio, Position)>()
    for move in copy search.choices {
      (next_studio, next) = (studio.after(move), search.after(position, move))
      expect (next_studio is none) == (next is none)
      if (next_studio, next) is (some(real), some(cheap)) { allowed.push((real, cheap)) }
    }

    (studio, position) = allowed[pick % allowed.size]
    expect position.tray.ink_left == studio.ink_left()
    for at, stroke in studio.strokes { expect position.is_painted[at] == stroke.is_painted }
    for at, dish in studio.dishes {
      tone = search.palette.tone_of(studio.strength(dish) else Fraction.of(0))
      expect position.tray.tones[at] == tone and position.tray.spoons[at] == dish.spoons
    }
  }
}

fn least_ink_after(number: book.Number, made: Str) -> u8? {
  studio = studio_after(number, made)
  search = Search(studio, studio.ink_left())
  search.least_ink(search.start)
}

test "the estimate of ink sees more than the total pigment" {
  // There's pigment enough for the rest, but nothing dark enough for the pine 1/2.
  expect least_ink_after(1, "g b, w b 2") == 1

  // A black spoonful and a 1/4 make only 5/8, so the boat 3/4 takes a second one.
  expect least_ink_after(2, "g b, w b 3") == 2
  expect least_ink_after(2, "g a, d a, g b, w b 3, d b 1, w b, g a") is none
}

test "no estimate is above what the rest of a recipe takes" {
  commission = book.commission(each(1..=60))
  for made in 0..=commission.recipe.size {
    studio = replay(commission.brief, commission.recipe[..made])
    search = Search(studio, studio.ink_left())
    expect search.least_ink(search.start) == u8(studio.ink_left() - 1)
    expect search.least_moves(search.start) <= commission.recipe.size - made
  }
}

test "a path is given up one move before a stroke only if no move makes a shade" (picks: List<u8>) {
  var search = Search(studio_after(5, ""), 3), position = search.start
  for pick in picks.first_items(max_other_moves * max_strokes - 1) {
    nexts = (copy search.choices).filter_map(move => search.after(position, move))
    if nexts.any(next => search.may_paint_within(next, 0)) {
      expect search.may_paint_within(position, 1)
    }

    position = nexts[pick % nexts.size]
  }
}

test "of two dishes of the same size, the way names the one that it should" {
  // Dishes A and B both hold 3.
  expect found(10, "g a, w a 2", 2) == "12: pour A C 2, water A, paint A"
  expect found(10, "g b, w b 2", 2) == "12: pour B C 2, water B, paint B"
}

test "a factor that no dish can divide out takes fresh ink to be rid of" {
  // The dishes have 7/12 and 7/8, and the pond is 1/6.
  expect least_ink_after(4470, "w c, g c, paint c, g c 3, w b, p c b 2") is none
}
