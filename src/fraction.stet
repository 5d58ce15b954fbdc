// Exact fractions. They have no size limit, since a player can go on diluting forever.
import big { Integer }

// A fraction is always in its lowest terms, so `==` compares values.
pub type Fraction { numerator: Integer, denominator: Integer }

pub fn Fraction.new(numerator: Integer, denominator: Integer) -> Fraction {
  require denominator.sign() > 0

  common = numerator.magnitude.gcd(denominator.magnitude).to_integer()
  Fraction { numerator: divide(numerator, common), denominator: divide(denominator, common) }
}

pub fn Fraction.of(numerator: Int, denominator: Int = 1) -> Fraction {
  Fraction(Integer.from_int(numerator), Integer.from_int(denominator))
}

fn divide(number: Integer, factor: Integer) -> Integer {
  division = number.div_rem_floor(factor) else panic("a denominator has no factor of zero")
  division.quotient
}

pub fn Fraction.plus(self, other: Fraction) -> Fraction {
  numerator = @numerator.mul(other.denominator).add(other.numerator.mul(@denominator))
  Fraction(numerator, @denominator.mul(other.denominator))
}

pub fn Fraction.minus(self, other: Fraction) -> Fraction {
  @plus(Fraction { numerator: other.numerator.neg(), denominator: other.denominator })
}

pub fn Fraction.distance_to(self, other: Fraction) -> Fraction {
  if @is_below(other) { other.minus(self) } else { @minus(other) }
}

pub fn Fraction.is_below(self, other: Fraction) -> Bool {
  @numerator.mul(other.denominator).compare(other.numerator.mul(@denominator)) < 0
}

// Returns the numerator and the denominator, or none if either is too large for an Int.
pub fn Fraction.terms(self) -> (Int, Int)? { (try @numerator.to_int(), try @denominator.to_int()) }

pub Fraction is Shown {
  fn text(self) -> Text {
    if @denominator.to_int() == 1 { "{@numerator}" } else { "{@numerator}/{@denominator}" }
  }
}
