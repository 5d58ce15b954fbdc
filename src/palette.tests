test "the same strength has the same tone, however it's reached" {
  var palette = Palette([Fraction.of(1, 2), Fraction.of(3, 8)], 4, 2)
  half = palette.blend(black, 1, water, 1)
  expect half == palette.tone_of(Fraction.of(1, 2))
  expect half == palette.blend(water, 2, black, 2)
  expect palette.blend(half, 3, water, 1) == palette.tone_of(Fraction.of(3, 8))
  expect palette.blend(black, 0, half, 2) == half
  expect palette.tone_of(Fraction.of(0)) == water and palette.tone_of(Fraction.of(1)) == black
}

test "a near match has its own tone, and can still blend into an exact one" {
  speck = Fraction(Integer.from_int(1), Integer.from_int(7).pow(100))
  third = Fraction.of(1, 3)
  var palette = Palette([third.plus(speck), third.minus(speck)], 2, 1)
  (above, below) = (palette.tone_of(third.plus(speck)), palette.tone_of(third.minus(speck)))
  expect above != below and palette.darkness(above) == palette.darkness(below)
  expect palette.darkness(above) == full_darkness / 3
  expect palette.blend(above, 1, below, 1) == palette.tone_of(third)
}

test "blends stay exact to the palette's full depth" {
  spoons = each(2..=5)
  var palette = Palette([], 5, 15), tone = black
  for _ in 0..15 { tone = palette.blend(tone, 1, water, u8(spoons - 1)) }
  expect tone == palette.tone_of(Fraction.of(1, spoons.pow(15)))
}
