// What every commission keeps within, and what counts on each limit. Read this before you add a
// page to the book, or a set of dishes to the inventor. A nudge's search is sized by these, and
// raising any of them gives it far more to try, so time the nudges again if you do.
import ./fraction { Fraction }
import ./studio { Spoons }

// A tray has a place for each dish, and with three it fits in 16 bytes.
pub const max_dishes = 3

// The most spoonfuls that a dish may hold. A repertoire's shares are made fine enough for that.
pub const max_capacity = 5

// The capacity of each dish. A page or a set of dishes that goes beyond this stops the build.
pub type DishSet = List<Spoons>
  where it.size <= max_dishes and it.all(capacity => capacity <= max_capacity)

// Every commission has just this many, one for each part of its scene. The search keeps a bit for
// each in a byte, and `may_cover` needs one more than this in a vector of eight.
pub const max_strokes = 5

// There's never enough to grind afresh for each of the five shades. `Commission.of` refuses more,
// and the search has room for a repertoire with each amount up to this.
pub const max_ink = 4

// An invented shade has at most this many parts, so that a person can work it out in their head.
// Changing it would change the puzzles that players know. The palette watches the primes that can
// be in such a shade's numerator. A page may go beyond it, which at worst slows a nudge.
pub const max_parts = 20

// The search tells shades apart by rounded numbers, so each has to be paler than the one before it,
// and the first paler than black, by more than this. It checks that, and invented ones always are.
pub const min_shade_gap = Fraction.of(1, 1000)
