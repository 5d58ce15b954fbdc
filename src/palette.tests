test "the same strength has the same tone, however it's reached" {
  var palette = Palette([Fraction.of(1, 2), Fraction.of(3, 8)], 4, 2)
  half = palette.blend(black, 1, water, 1)
  expect half == palette.tone_of(Fraction.of(1, 2))
  expect half == palette.blend(water, 2, black, 2)
  expect palette.blend(half, 3, water, 1) == palette.tone_of(Fraction.of(3, 8))
  expect palette.blend(black, 0, half, 2) == half
  expect palette.tone_of(Fraction.of(0)) == water and palette.tone_of(Fraction.of(1)) == black
}

test "a near match has its own tone, and can still blend into an exact one" {
  speck = Fraction(Integer.from_int(1), Integer.from_int(7).pow(100))
  third = Fraction.of(1, 3)
  var palette = Palette([third.plus(speck), third.minus(speck)], 2, 1)
  (above, below) = (palette.tone_of(third.plus(speck)), palette.tone_of(third.minus(speck)))
  expect above != below and palette.darkness(above) == palette.darkness(below)
  expect (palette.darkness(above) - 1.0 / 3.0).abs() < 0.0000001
  expect palette.blend(above, 1, below, 1) == palette.tone_of(third)
}

test "blends stay exact to the palette's full depth" {
  spoons = each(2..=5)
  var palette = Palette([], 5, 15), tone = black
  for _ in 0..15 { tone = palette.blend(tone, 1, water, u8(spoons - 1)) }
  expect tone == palette.tone_of(Fraction.of(1, spoons.pow(15)))
}

test "the palette watches each prime that an invented shade's numerator can have" {
  expect small_primes == [2, 3, 5, 7, 11, 13, 17, 19]
}

test "a factor lasts only if it's larger than any dish" {
  capacity = each(4, 5)
  var palette = Palette([Fraction.of(5, 6), Fraction.of(7, 8)], capacity, 1)
  (fives, sevens) = (palette.tone_of(Fraction.of(5, 6)), palette.tone_of(Fraction.of(7, 8)))
  expect (palette.lasting_factors(fives) != 0) == (capacity == 4)
  expect palette.lasting_factors(sevens) != 0 and palette.lasting_factors(black) == 0

  diluted = palette.blend(sevens, 1, water, 2)
  expect palette.lasting_factors(diluted) == palette.lasting_factors(sevens)
}
