// Exact fractions. They have no size limit, since a player can go on diluting forever.
import big { Integer }

// A fraction is always in its lowest terms, so `==` compares values.
pub type Fraction { pub readonly numerator: Integer, pub readonly denominator: Integer }
  claim @denominator.value() > 0
  claim are_lowest_terms(@numerator.value(), @denominator.value())

pub fn Fraction.new(numerator: Integer, denominator: Integer) -> Fraction {
  require denominator.sign() > 0
  claim result.is_ratio(numerator.value(), denominator.value())

  common = greatest_common_factor(numerator, denominator)
  if common.to_int() == 1 { return Fraction { numerator, denominator } }
  Fraction { numerator: divide(numerator, common), denominator: divide(denominator, common) }
}

pub fn Fraction.of(numerator: Int, denominator: Int = 1) -> Fraction {
  claim result.is_ratio(numerator, denominator)

  Fraction(Integer.from_int(numerator), Integer.from_int(denominator))
}

// This is Euclid's algorithm. The library has it too, but with no claims for a proof to use.
fn greatest_common_factor(a: Integer, b: Integer) -> Integer {
  require b.sign() > 0
  claim result.value() > 0
  claim a.value() % result.value() == 0 and b.value() % result.value() == 0
  claim are_lowest_terms(a.value() / result.value(), b.value() / result.value())
  claim terminates

  // A strength is at most 1, so starting with `b` saves a division.
  var last = copy b, next = a.abs()

  // `a` and `b` can always be put together again from `last` and `next`, in these amounts.
  spec var of_a = (0, if a.value() < 0 { -1 } else { 1 }), of_b = (1, 0)
  while last.div_rem_floor(next) is some(division) {
    invariant next.value() > 0 or (next.value() == 0 and last.value() > 0)
    invariant a.value() == of_a.0 * last.value() + of_a.1 * next.value()
    invariant b.value() == of_b.0 * last.value() + of_b.1 * next.value()
    invariant (of_a.0 * of_b.1 - of_a.1 * of_b.0).abs() == 1
    decreases next.value()

    spec of_a = (of_a.0 * division.quotient.value() + of_a.1, of_a.0)
    spec of_b = (of_b.0 * division.quotient.value() + of_b.1, of_b.0)
    last = replace(edit next, division.remainder)
  }

  proof exact_quotient(a.value(), last.value(), of_a.0)
  proof exact_quotient(b.value(), last.value(), of_b.0)
  proof no_common_factor(of_a.0, of_b.0, of_b.1, -of_a.1)
  proof no_common_factor(of_a.0, of_b.0, -of_b.1, of_a.1)
  last
}

fn divide(number: Integer, factor: Integer) -> Integer {
  division = number.div_rem_floor(factor) else panic("a denominator has no factor of zero")
  division.quotient
}

pub fn Fraction.plus(self, other: Fraction) -> Fraction {
  claim result.is_ratio(
    @top() * other.bottom() + other.top() * @bottom(),
    @bottom() * other.bottom(),
  )

  numerator = @numerator.mul(other.denominator).add(other.numerator.mul(@denominator))
  Fraction(numerator, @denominator.mul(other.denominator))
}

pub fn Fraction.minus(self, other: Fraction) -> Fraction {
  claim result.is_ratio(
    @top() * other.bottom() - other.top() * @bottom(),
    @bottom() * other.bottom(),
  )

  numerator = @numerator.mul(other.denominator).sub(other.numerator.mul(@denominator))
  Fraction(numerator, @denominator.mul(other.denominator))
}

pub fn Fraction.distance_to(self, other: Fraction) -> Fraction {
  claim result.is_ratio(
    (@top() * other.bottom() - other.top() * @bottom()).abs(),
    @bottom() * other.bottom(),
  )

  if @is_below(other) { other.minus(self) } else { @minus(other) }
}

pub fn Fraction.is_below(self, other: Fraction) -> Bool {
  claim result == (@top() * other.bottom() < other.top() * @bottom())

  @numerator.mul(other.denominator).compare(other.numerator.mul(@denominator)) < 0
}

// Returns the numerator and the denominator, or none if either is too large for an Int.
pub fn Fraction.terms(self) -> (Int, Int)? { (try @numerator.to_int(), try @denominator.to_int()) }

pub Fraction is Shown {
  fn text(self) -> Text {
    claim result == @written()

    if @denominator.to_int() == 1 { "{@numerator}" } else { "{@numerator}/{@denominator}" }
  }
}

// The rest of this file is for claims.

pub spec fn Fraction.top(self) -> Int { @numerator.value() }

pub spec fn Fraction.bottom(self) -> Int { @denominator.value() }

// The fraction has exactly the value of `top / bottom`.
pub spec fn Fraction.is_ratio(self, top: Int, bottom: Int) -> Bool {
  @top() * bottom == top * @bottom()
}

pub spec fn Fraction.written(self) -> [u8] {
  if @bottom() == 1 {
    signed_decimal(@top())
  } else {
    signed_decimal(@top()) + "/" + signed_decimal(@bottom())
  }
}

spec data Terms { top: Int, bottom: Int }

// The same value can't be written with a smaller denominator.
spec fn are_lowest_terms(top: Int, bottom: Int) -> Bool {
  opaque
  every other: Terms {
    if other.bottom > 0 and top * other.bottom == other.top * bottom { bottom <= other.bottom }
  }
}

pub proof fn equal_values_are_equal(a: Fraction, b: Fraction) {
  claim (a == b) == a.is_ratio(b.top(), b.bottom())

  lowest_bottom(a.top(), a.bottom(), Terms { top: b.top(), bottom: b.bottom() })
  lowest_bottom(b.top(), b.bottom(), Terms { top: a.top(), bottom: a.bottom() })
  a.numerator.equals_by_value(b.numerator)
  a.denominator.equals_by_value(b.denominator)
}

// Two fractions compare as any other terms for the same values do.
pub proof fn cross_products_agree(x: Fraction, a: Int, b: Int, y: Fraction, c: Int, d: Int) {
  require b > 0 and d > 0 and x.is_ratio(a, b) and y.is_ratio(c, d)
  claim x.is_ratio(y.top(), y.bottom()) == (a * d == c * b)
  claim (x.top() * y.bottom() < y.top() * x.bottom()) == (a * d < c * b)
}

// Two fractions add up as any other terms for the same values do.
pub proof fn sums_agree(x: Fraction, a: Int, b: Int, y: Fraction, c: Int, d: Int, sum: Fraction) {
  require x.is_ratio(a, b) and y.is_ratio(c, d)
  require sum.is_ratio(x.top() * y.bottom() + y.top() * x.bottom(), x.bottom() * y.bottom())
  claim sum.is_ratio(a * d + c * b, b * d)
}

proof fn lowest_bottom(top: Int, bottom: Int, other: Terms) {
  require are_lowest_terms(top, bottom) and other.bottom > 0
  claim if top * other.bottom == other.top * bottom { bottom <= other.bottom }
}

proof fn exact_quotient(number: Int, factor: Int, quotient: Int) {
  require factor > 0 and number == quotient * factor
  claim number % factor == 0 and number / factor == quotient
}

// Any common factor of `top` and `bottom` would be a factor of 1.
proof fn no_common_factor(top: Int, bottom: Int, x: Int, y: Int) {
  require bottom > 0
  claim if top * x + bottom * y == 1 { are_lowest_terms(top, bottom) }
}
