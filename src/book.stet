// The commissions, by number. The first few were chosen by hand, and the rest are invented.
import ./commission { Commission }
import ./inventor
import ./limits { DishSet }
import ./notation
import ./scene { Scene }
import ./studio { Shade }

pub type Number = Int where it >= 1

data Page { scene: Scene, capacities: DishSet, shades: List<(Int, Int)>, recipe: Str }

// Each page needs a trick that the earlier ones didn't, and has to keep within limits.stet.
const pages: List<Page> = [
  // Dilute what's left.
  Page {
    scene: :mist,
    capacities: [2, 3],
    shades: [(1, 2), (1, 4), (1, 8), (1, 16), (1, 32)],
    recipe: "g a, w a, paint a, w a, paint a, w a, paint a, w a, paint a, w a, paint a",
  },
  // Darken what's left.
  Page {
    scene: :boat,
    capacities: [3, 4],
    shades: [(3, 4), (1, 2), (1, 4), (1, 6), (1, 12)],
    recipe: "g b, w b, paint b, g b, paint b, w b 2, paint b, w b, paint b, w b 2, paint b",
  },
  // Set a spoonful aside.
  Page {
    scene: :bamboo,
    capacities: [3, 4],
    shades: [(1, 3), (2, 9), (1, 6), (1, 9), (1, 12)],
    recipe: "g b, w b 2, paint b, w b, paint b, w a, p b a, paint a, p a b, paint b, w b, paint b",
  },
  // Blend two grays.
  Page {
    scene: :temple,
    capacities: [2, 3, 4],
    shades: [(5, 8), (1, 2), (3, 8), (1, 4), (1, 8)],
    recipe: "g a, w a, paint a, w a, p a b, w a, g b, paint b, p a b, paint b, p a b, paint b, w b, paint b",
  },
  // Work down from black and up from a pale wash.
  Page {
    scene: :tea,
    capacities: [2, 3, 5],
    shades: [(3, 5), (2, 5), (3, 10), (1, 4), (1, 5)],
    recipe: "g c, w c 4, paint c, g a, p c a, paint a, p c a, paint a, p c a, paint a, p a c, paint c",
  },
  // Pour back and forth.
  Page {
    scene: :heron,
    capacities: [3, 4],
    shades: [(7, 12), (1, 2), (1, 3), (1, 4), (1, 8)],
    recipe: "g a, w a, p a b, w a, p a b, g b, paint b, p b a, p a b, paint b, w b, paint b, p a b, w a, paint b, w b, p b a, p a b, paint b",
  },
]

fn Page.commission(self) -> Commission {
  recipe = notation.parse_moves(@recipe) catch _ { panic("a recipe is misspelled") }
  shades = @shades.map(((ink, parts)) => Shade { ink, parts })
  Commission.of(@scene, @capacities, shades, recipe) else panic("a recipe doesn't suit its page")
}

// With the hardest dishes and ink, about one draft in six is good, so it's most unlikely that any
// number runs out. A lower limit would change the puzzle of each number that did.
const max_drafts = 1000

pub fn commission(number: Number) -> Commission {
  claim terminates

  commission_within(number, max_drafts)
}

// If the inventor finds nothing, the page with the same scene stands in.
fn commission_within(number: Number, drafts: Size) -> Commission {
  page = pages[(number - 1) % pages.size]
  if number <= pages.size { return page.commission() }
  inventor.invent(number, page.scene, drafts) else page.commission()
}
