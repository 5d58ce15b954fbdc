type Denominator = Int where 1 <= it <= 1000

test "a fraction is shown in its lowest terms" {
  expect "{Fraction.of(6, 8)}" == "3/4"
  expect "{Fraction.of(9, 6)}" == "3/2"
  expect "{Fraction.of(8, 4)}" == "2"
  expect "{Fraction.of(0, 7)}" == "0"
}

test "arithmetic agrees with cross-multiplying" (a: i16, b: Denominator, c: i16, d: Denominator) {
  left = Fraction.of(a, b)
  right = Fraction.of(c, d)
  expect left.plus(right) == Fraction.of(Int(a) * d + Int(c) * b, b * d)
  expect left.minus(right) == Fraction.of(Int(a) * d - Int(c) * b, b * d)
  expect left.distance_to(right) == Fraction.of((Int(a) * d - Int(c) * b).abs(), b * d)
  expect left.is_below(right) == (Int(a) * d < Int(c) * b)
  expect (left == right) == (Int(a) * d == Int(c) * b)
}

test "a difference too small for any machine number still counts" {
  speck = Fraction(Integer.from_int(1), Integer.from_int(2).pow(200))
  half = Fraction.of(1, 2)
  expect half.is_below(half.plus(speck))
  expect half.plus(speck).minus(speck) == half
}

test "a negative fraction keeps its sign on top" {
  expect "{Fraction.of(1, 4).minus(Fraction.of(3, 4))}" == "-1/2"
  expect "{Fraction.of(-8, 4)}" == "-2"
}
