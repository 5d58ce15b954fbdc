import random { Rng }
import ./book
import ./commission { ink_spent, replay }
import ./notation
import ./studio { Brief, Shade, Spoons }

fn studio_after(number: book.Number, made: Str) -> Studio {
  moves = if made.is_empty() { List<Move>() } else { notation.parse_moves(made) }
  replay(book.commission(number).brief, moves)
}

// Gives the length of the best short way and its moves up to the first stroke, once the studio's
// own rules have confirmed that it finishes the painting.
fn found(number: book.Number, made: Str, ink: Int) -> Text {
  var studio = studio_after(number, made)
  way = best_short_way(studio, ink) else return "none"
  for move in way { studio.apply(move) }
  expect studio.is_finished()

  stroke = way.find_where(move => move is :paint(_)) else panic("a way ends with a stroke")
  "{way.size}: {notation.write_moves(way[..stroke + 1])}"
}

test "the best way has the fewest moves, and ties go by the soonest stroke and the alphabet" {
  expect found(1, "", 2) == "11: grind A, water A, paint A"
  expect found(2, "", 3) == "11: grind B, water B, paint B"
  expect found(12, "", 4) == "12: grind B, water B 2, paint B"
  expect found(5, "g c, w c 4, paint c, g b", 1) == "8: pour C B, paint B"
}

test "saving ink comes before saving moves" {
  // The spare spoonful would finish this one in 12.
  expect found(4, "", 3).starts_with("14: ")
}

test "a way may need all three moves before a stroke, and all the ink" {
  made = "g b, w b 2, paint b, w b 2, paint b, w a, p b a, paint a"
  expect found(3, made, 1) == "6: grind B, discard B 2, water B, paint B"
  expect found(3, made, 0) == "none"
}

test "there may be no short way, with pigment enough and ink to grind" {
  expect found(2, "g b, w b, paint b, w b 2, paint b, w b 2, paint b", 2) == "none"
}

test "a search's moves do just what the studio's do" (picks: List<u8>) {
  var studio = studio_after(5, ""), search = Search(studio)
  var position = search.start
  for pick in picks.first_items(max_other_moves * max_strokes) {
    var allowed = List<(Studio, Position)>()
    for move in copy search.choices {
      (next_studio, next) = (studio.after(move), search.after(position, move))
      expect (next_studio is none) == (next is none)
      if (next_studio, next) is (some(real), some(cheap)) { allowed.push((real, cheap)) }
    }

    (studio, position) = allowed[pick % allowed.size]
    expect position.tray.ink_left == studio.ink_left()
    for at, stroke in studio.strokes {
      expect ((position.unpainted & only(at)) == 0) == stroke.is_painted
    }

    for at, dish in studio.dishes {
      tone = search.palette.tone_of(studio.strength(dish) else Fraction.of(0))
      expect position.tray.mixtures[at] == tone and position.tray.spoons[at] == dish.spoons
    }
  }
}

// Mixes at random, and orders whichever shades turn up. Unlike the inventor it makes every kind of
// move, and never more than a short way may.
fn draw_short_way(edit rng: Rng) -> (Brief, List<Move>) {
  dish_sets: List<List<Spoons>> = [[2, 3], [3, 5], [4, 5], [2, 3, 4], [2, 3, 5], [3, 3, 4]]
  capacities = dish_sets[rng.below(dish_sets.size)]
  choices = every_move(capacities.map(capacity => Int(capacity)))
  loop {
    var studio = Studio(Brief { capacities, shades: [], ink: 4 })
    var shades = List<Shade>(), way = List<Move>()
    for _ in 0..200 {
      var trial = copy studio, moves = List<Move>()
      count = rng.below(max_other_moves + 1)
      while moves.size < count {
        move = choices[rng.below(choices.size)]
        trial.apply(move) catch _ { continue }
        moves.push(move)
      }

      dish = rng.below(capacities.size)
      (ink, parts) = trial.strength(trial.dishes[dish])?.terms() else continue
      if not (0 < ink < parts <= 30) or shades.has(Shade { ink, parts }) { continue }

      studio = trial.after(:discard(dish, 1)) else panic("the dish isn't empty")
      shades.push(Shade { ink, parts })
      way.extend(moves + [Move.paint(dish)])
      if shades.size == max_strokes {
        shades.sort_with((a, b) => b.strength().is_below(a.strength()))
        return (Brief { capacities, shades, ink: 4 }, way)
      }
    }
  }
}

test "the search does at least as well as the rest of a drawn way" (seed: u32) {
  set_time_limit(120s)
  var rng = random.new(seed)
  (brief, way) = draw_short_way(edit rng)
  made = rng.below(way.size)
  rest = way[made..]
  best = best_short_way(replay(brief, way[..made]), ink_spent(rest)) else panic("it was overlooked")
  expect (ink_spent(best), best.size) <= (ink_spent(rest), rest.size)
  expect replay(brief, way[..made] + best).is_finished()
}

test "a near match that rounding can't tell from a shade is never painted" {
  // Both dishes close in on the shore's 1/4, and only blending all of them makes it.
  made = "g a, w a, w b 2, " + "p a b, p b a, ".repeat(20) + "p a b"
  expect found(2, made, 2) == "11: pour A B, paint B"
}

test "of two dishes of the same size, the way names the one that it should" {
  // Dishes A and B both hold 3.
  expect found(10, "g a, w a 2", 2) == "12: pour A C 2, water A, paint A"
  expect found(10, "g b, w b 2", 2) == "12: pour B C 2, water B, paint B"
}
