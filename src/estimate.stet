// Estimates what finishing a painting takes, from rounded darknesses alone. An estimate that's too
// low only costs time, but one that's too high can lose the best way.
import ./palette { Darkness, Tone, rounding }
import ./tray { Tray, max_dishes }

// No commission has more.
pub const max_strokes = 5

// A bit for each stroke.
pub type Strokes = u8

pub inline fn only(stroke: Size) -> Strokes { u8(1 << stroke) }

// What can be told of a position without exact tones.
pub data Sketch {
  darknesses: [Darkness; max_dishes],
  spoons: [u8; max_dishes],
  ink_left: u8,
  unpainted: Strokes,
  unmixed: Strokes,  // those unpainted shades that no dish can be holding
}

// `glimpse` gives a tone's darkness, and the shades that it may match.
pub inline fn Sketch.new(
  tray: Tray,
  unpainted: Strokes,
  glimpse: fn(Tone) -> (Darkness, Strokes),
) -> Sketch {
  var darknesses = [Darkness(0); max_dishes], unmixed = unpainted
  for dish, tone in tray.tones {
    (darkness, near) = glimpse(tone)
    darknesses[dish] = darkness
    unmixed &= ~near
  }

  Sketch { darknesses, spoons: tray.spoons, ink_left: tray.ink_left, unpainted, unmixed }
}

// A vector has room for this many, though no estimate looks at more than six spoonfuls.
const counts: [F32; 8] = [1.0, 2.0, 3.0, 4.0, 5.0, 6.0, 7.0, 8.0]

// The fewest moves that could finish, and the least pigment that the darkest spoonfuls must have,
// for each of `counts`.
data Needs { moves: u8, pigment: [F32; 8] }

// A commission's shades, darkest first, and what each set of them needs.
pub type Goal { pub readonly shades: [Darkness; max_strokes], needs: List<Needs> }

pub fn Goal.new(shades: [Darkness; max_strokes]) -> Goal {
  var needs = List<Needs>()
  for unpainted in 0..1 << max_strokes {
    for unmixed in 0..1 << max_strokes { needs.push(Needs(shades, u8(unpainted), u8(unmixed))) }
  }

  Goal { shades, needs }
}

// Each stroke takes a move, and one more if its shade has yet to be mixed.
//
// Blending never adds to the pigment in the darkest n spoonfuls, so those have to cover the darkest
// n unpainted shades. And a blend makes at least two spoonfuls, so if one of those shades has yet
// to be mixed, the last to be mixed leaves one over, which is no paler than the nth.
fn Needs.new(shades: [Darkness; max_strokes], unpainted: Strokes, unmixed: Strokes) -> Needs {
  var pigment = [F32(0); 8], total = -rounding, count = 0, must_mix = false
  for stroke, shade in shades {
    if (unpainted & only(stroke)) == 0 { continue }

    total += shade
    pigment[count] = max(pigment[count], total)
    count += 1
    if (unmixed & only(stroke)) != 0 { must_mix = true }
    if must_mix { pigment[count] = total + shade }
  }

  Needs { moves: u8(unpainted.count_ones() + unmixed.count_ones()), pigment }
}

inline fn Goal.needs_of(self, sketch: Sketch) -> read Needs {
  @needs[(Int(sketch.unpainted) << max_strokes) + sketch.unmixed]
}

// The shades that a mixture of this darkness may match.
pub inline fn Goal.near(self, darkness: Darkness) -> Strokes {
  var near: u32 = 0
  for stroke in 0..max_strokes {
    near |= if (@shades[stroke] - darkness).abs() <= rounding { u32(1) << stroke } else { 0 }
  }

  u8.wrap(near)
}

pub inline fn Goal.least_moves(self, sketch: Sketch) -> u8 { @needs_of(sketch).moves }

// Returns false only if no moves could finish, for want of pigment in the darkest spoonfuls.
//
// No n spoonfuls have more pigment than n of some level, together with all that there is above that
// level. For the darkest n that's exact when the level is the nth's, so trying each spares a sort.
pub inline fn Goal.may_cover(self, sketch: Sketch) -> Bool {
  levels = [sketch.darknesses[0], sketch.darknesses[1], sketch.darknesses[2], 0.0]
  var above = [F32(0); 4]
  for at in 0..4 { above[at] = F32(sketch.ink_left) * (1.0 - levels[at]) }
  for dish in 0..max_dishes {
    (spoons, darkness) = (F32(sketch.spoons[dish]), sketch.darknesses[dish])
    for at in 0..4 {
      above[at] += spoons * if darkness > levels[at] { darkness - levels[at] } else { 0.0 }
    }
  }

  needed = @needs_of(sketch).pigment
  var is_short = [u32(0); 8], any_short: u32 = 0
  for at in 0..4 {
    for n in 0..8 {
      is_short[n] |= if counts[n] * levels[at] + above[at] < needed[n] { 1 } else { 0 }
    }
  }

  for n in 0..8 { any_short |= is_short[n] }
  any_short == 0
}

// Returns false only if no moves could finish, since dark ink comes in whole spoonfuls.
pub fn Goal.may_darken(self, sketch: Sketch) -> Bool { @may_reach(sketch) and @may_share(sketch) }

// Mixing a shade brings a paler spoonful up to it. The best that one can do is to start as the
// darkest of those, and to meet each darker one in turn, one to one and palest first.
fn Goal.may_reach(self, sketch: Sketch) -> Bool {
  var dishes = [0, 1, 2]
  dishes.sort_by(dish => sketch.darknesses[dish])
  for stroke, shade in @shades {
    if (sketch.unmixed & only(stroke)) == 0 { continue }

    var reached: Darkness = 0.0
    for dish in dishes {
      darkness = sketch.darknesses[dish]
      if darkness < shade {
        reached = darkness
      } else {
        for _ in 0..sketch.spoons[dish] { reached = (reached + darkness) / 2.0 }
      }
    }

    for _ in 0..sketch.ink_left { reached = (reached + 1.0) / 2.0 }
    if reached < shade - rounding { return false }
  }

  true
}

// Say that just one spoonful is as dark as the second darkest shade. If its first blend is darker
// than the darkest, a pale spoonful can then get only 3/8 of the way up to where it was. Where that
// isn't enough, the blend has to be that shade itself, and of just two spoonfuls. The stroke takes
// one, and the other has to make the second shade.
fn Goal.may_share(self, sketch: Sketch) -> Bool {
  if sketch.unpainted.count_ones() < 2 { return true }

  darkest = sketch.unpainted.trailing_zeros()
  first = @shades[darkest]
  second = @shades[(sketch.unpainted & ~only(darkest)).trailing_zeros()]
  var dark_spoons = sketch.ink_left, dark: Darkness = 1.0, pale: Darkness = 0.0
  for dish, darkness in sketch.darknesses {
    if darkness < second {
      pale = max(pale, darkness)
    } else {
      dark_spoons += sketch.spoons[dish]
      dark = darkness
    }
  }

  dark_spoons != 1
    or pale + (dark - pale) * 3.0 / 8.0 >= first - rounding
    or (first + pale) / 2.0 >= second - rounding
}
