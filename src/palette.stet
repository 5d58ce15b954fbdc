// Numbers the strengths that a search meets, so that it can copy and compare them cheaply. Two
// tones are equal only if their strengths are exactly equal, and each blend is worked out once.
import big { Integer }
import ./fraction { Fraction }
import ./limits { max_parts }
import ./tray { Mixer }

// An exact strength, by its number in a palette.
pub type Tone = u32

pub const water: Tone = 0
pub const black: Tone = 1

// A strength, rounded to about seven places. It's for bounds, and never decides that two tones
// match.
pub type Darkness = F32

// Rounding puts no darkness out by this much, even after a stage's blends or in a sum of a dozen.
pub const rounding: Darkness = 0.00001

// Those that can divide an invented shade's numerator. Each needs a bit in `lasting_factors`.
const small_primes: PrimesInAByte = primes_below(max_parts)

type PrimesInAByte = List<Int> where it.size <= 8

fn primes_below(limit: Int) -> List<Int> {
  var primes = List<Int>()
  for number in 2..limit {
    if primes.all(prime => number % prime != 0) { primes.push(number) }
  }

  primes
}

data Blend { first: Tone, first_spoons: u8, second: Tone, second_spoons: u8 }

// As in the studio, pigment is counted in grains. These are so fine that they never need splitting.
pub type Palette {
  grains: Set<Integer>,  // in one spoonful of each tone
  darknesses: List<Darkness>,
  factors: List<u8>,
  lasting_primes: List<Int>,
  blends: Map<Blend, Tone>,
}

// Makes a palette for these strengths, and for whatever `depth` blends in a row can make of them in
// dishes of at most this capacity.
pub fn Palette.new(strengths: [Fraction], capacity: Int, depth: Size) -> Palette {
  var grains_in_black = Integer.from_int(1)
  for strength in strengths {
    missing_factor = Fraction(grains_in_black, strength.denominator).denominator
    grains_in_black = grains_in_black.mul(missing_factor)
  }

  for spoons in 2..=capacity {
    grains_in_black = grains_in_black.mul(Integer.from_int(spoons).pow(depth))
  }

  var palette = Palette {
    grains: Set.of([Integer.from_int(0), grains_in_black]),
    darknesses: [0.0, 1.0],
    factors: [],
    lasting_primes: small_primes.filter(prime => prime > capacity),
    blends: Map(),
  }

  palette.factors = palette.grains.map(grains => palette.factors_of(grains))
  palette
}

pub fn Palette.tone_of(edit self, strength: Fraction) -> Tone {
  @tone_with(divide_exactly(@grains.key_at(black).mul(strength.numerator), strength.denominator))
}

pub Palette is Mixer<Tone> {
  water = water
  black = black

  fn blend(edit self, first: Tone, first_spoons: u8, second: Tone, second_spoons: u8) -> Tone {
    if first_spoons == 0 or first == second { return second }

    blend = Blend { first, first_spoons, second, second_spoons }
    if @blends.get(blend) is some(known) { return known }

    from_first = @grains.key_at(first).mul_int(first_spoons)
    total = from_first.add(@grains.key_at(second).mul_int(second_spoons))
    tone = @tone_with(divide_exactly(total, Integer.from_int(first_spoons + second_spoons)))
    @blends[blend] = tone
    tone
  }
}

pub fn Palette.darkness(self, tone: Tone) -> Darkness { @darknesses[tone] }

// Has a bit for each small prime that divides a tone's grains, and is larger than any dish. No
// blend divides by such a prime, so if all that goes into a blend has its bit, so does the blend.
pub fn Palette.lasting_factors(self, tone: Tone) -> u8 { @factors[tone] }

fn Palette.factors_of(self, grains: Integer) -> u8 {
  var bits: u8 = 0
  for at, prime in @lasting_primes {
    division = grains.div_rem_floor(Integer.from_int(prime)) else panic("a prime isn't zero")
    if division.remainder.is_zero() { bits |= u8(1 << at) }
  }

  bits
}

fn Palette.tone_with(edit self, take grains: Integer) -> Tone {
  if @grains.position(grains) is some(known) { return Tone(known) }

  steps = 1 << 24
  share = grains.mul_int(steps).div_rem_floor(@grains.key_at(black))
  @darknesses.push(
    F32(share?.quotient.to_int() else panic("a strength is from 0 to 1")) / F32(steps)
  )
  @factors.push(@factors_of(grains))
  @grains.put(grains)
  Tone(@grains.size - 1)
}

fn divide_exactly(grains: Integer, divisor: Integer) -> Integer {
  division = grains.div_rem_floor(divisor) else panic("a blend has a spoonful in it")
  if not division.remainder.is_zero() { panic("the palette wasn't made for this strength") }
  division.quotient
}
