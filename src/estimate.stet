// Estimates the moves that finishing a painting takes, from rounded darknesses alone. An estimate
// that's too low only costs time, but one that's too high can lose the best way.
import ./limits { max_dishes, max_strokes }
import ./palette { Darkness, rounding }
import ./tray { Tray }

// A bit for each stroke.
pub type Strokes = u8

pub inline fn only(stroke: Size) -> Strokes { u8(1 << stroke) }

// What can be told of a position without exact tones.
pub data Sketch {
  darknesses: [Darkness; max_dishes],
  spoons: [u8; max_dishes],
  ink_left: u8,
  unpainted: Strokes,
  unmixed: Strokes,  // those unpainted shades that no dish can be holding
}

// `glimpse` gives a mixture's darkness, and the shades that it may match.
pub inline fn Sketch.new<Mixture: Plain>(
  tray: Tray<Mixture>,
  unpainted: Strokes,
  glimpse: fn(Mixture) -> (Darkness, Strokes),
) -> Sketch {
  var darknesses = [Darkness(0); max_dishes], unmixed = unpainted
  for dish, mixture in tray.mixtures {
    (darkness, near) = glimpse(mixture)
    darknesses[dish] = darkness
    unmixed &= ~near
  }

  Sketch { darknesses, spoons: tray.spoons, ink_left: tray.ink_left, unpainted, unmixed }
}

// Each stroke takes a move, and one more if its shade has yet to be mixed.
pub inline fn Sketch.least_moves(self) -> u8 { u8(@unpainted.count_ones() + @unmixed.count_ones()) }

// The shades that a mixture of this darkness may match.
pub inline fn shades_near(shades: [Darkness; max_strokes], darkness: Darkness) -> Strokes {
  var near: u32 = 0
  for stroke in 0..max_strokes {
    near |= if (shades[stroke] - darkness).abs() <= rounding { u32(1) << stroke } else { 0 }
  }

  u8.wrap(near)
}
