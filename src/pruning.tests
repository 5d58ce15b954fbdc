import random
import ./book
import ./commission { ink_spent, replay }
import ./notation
import ./studio { Brief, Shade }

// The least ink with which the search wouldn't drop this position.
fn least_ink(studio: Studio) -> Int? {
  var search = Search(studio)
  for ink in 0..=studio.ink_left() {
    search.start.tray.ink_left = u8(ink)
    sketch = search.sketch(search.start)
    path = Path { position: search.start, estimate: sketch.least_moves() }
    if search.may_finish(sketch) and search.is_worth_keeping(path) { return ink }
  }

  none
}

fn least_ink_after(number: book.Number, made: Str) -> Int? { least_ink(studio_after(number, made)) }

test "the estimate of ink sees more than the total pigment" {
  // There's pigment enough for the rest, but nothing dark enough for the pine 1/2.
  expect least_ink_after(1, "g b, w b 2") == 1

  // A black spoonful and a 1/4 make only 5/8, so the boat 3/4 takes a second one.
  expect least_ink_after(2, "g b, w b 3") == 2
  expect least_ink_after(2, "g a, d a, g b, w b 3, d b 1, w b, g a") is none
}

test "the estimate of ink sees that spoonfuls are whole" {
  // There's pigment enough for two spoonfuls of the pine 5/6, but 4/15 and two of black make 49/60.
  expect least_ink_after(4315, "g c 2, w c, paint c, w c 3, p c a 2, w c") is none
  expect least_ink_after(4315, "g c 2, w c, paint c, w c 2") == 2
}

test "the estimate of ink sees that one spoonful can't darken two shades" {
  // Black and water make the 1/2, but what's left and 2/15 make only 19/60, and not the 1/3.
  made = "w c 3, w a 2, g c 2, p a b 2, w a 2, p c b, d c 3, p a c 2, w c, p c a 2"
  expect least_ink_after(19395, made) is none
}

test "but one spoonful can, if it's blended darker than the first shade and then thinned" {
  // Two halves become a half and two quarters, and then 3/8 exactly.
  shades = [(3, 8), (1, 4), (1, 8), (1, 16), (1, 32)].map(((ink, parts)) => Shade { ink, parts })
  studio = replay(Brief { capacities: [3, 4], shades, ink: 1 }, notation.parse_moves("w b"))
  expect best_short_way(studio, 1) is not none
}

test "a factor that no dish can divide out takes fresh ink to be rid of" {
  // The dishes have 7/12 and 7/8, and the pond is 1/6.
  expect least_ink_after(4470, "w c, g c, paint c, g c 3, w b, p c b 2") is none
}

test "no estimate is above what the rest of a recipe takes" {
  commission = book.commission(each(1..=60))
  for made in 0..=commission.recipe.size {
    studio = replay(commission.brief, commission.recipe[..made])
    search = Search(studio)
    expect least_ink(studio) == studio.ink_left() - 1
    expect search.sketch(search.start).least_moves() <= commission.recipe.size - made
  }
}

test "no estimate is above what the rest of a drawn way takes" (seed: u32) {
  set_time_limit(120s)
  var rng = random.new(seed)
  for _ in 0..10 {
    (brief, way) = draw_short_way(edit rng)
    for made in 0..way.size {
      studio = replay(brief, way[..made])
      var search = Search(studio)
      expect least_ink(studio) is some(ink) and ink <= ink_spent(way[made..])
      sketch = search.sketch(search.start)
      _ = search.repertoires.get(sketch.spoons, sketch.ink_left)
      expect search.may_finish(sketch)
      expect sketch.least_moves() <= way.size - made
    }
  }
}
