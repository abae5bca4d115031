// Exact fractions of any size.
import big { Integer }

// Arithmetic doesn't reduce a fraction, so `==` only compares values after `reduced`.
pub type Fraction { pub readonly numerator: Integer, pub readonly denominator: Integer }
  claim @denominator.value() > 0

// Whether the fraction has the same value as `top / bottom`.
pub spec fn Fraction.equals(self, top: Int, bottom: Int) -> Bool {
  @numerator.value() * bottom == top * @denominator.value()
}

pub fn Fraction.new(take numerator: Integer, take denominator: Integer) -> Fraction {
  require denominator.sign() > 0
  claim result.numerator == old numerator and result.denominator == old denominator

  Fraction { numerator, denominator }
}

pub fn Fraction.whole(n: Int) -> Fraction { Fraction(Integer.from_int(n), Integer.from_int(1)) }

// Returns -1, 0 or 1.
pub fn Fraction.sign(self) -> Int {
  claim result == @numerator.value().sign()

  @numerator.compare(Integer.from_int(0))
}

pub fn Fraction.plus(self, other: Fraction) -> Fraction {
  Fraction(
    @numerator.mul(other.denominator).add(other.numerator.mul(@denominator)),
    @denominator.mul(other.denominator),
  )
}

pub fn Fraction.minus(self, other: Fraction) -> Fraction {
  Fraction(
    @numerator.mul(other.denominator).sub(other.numerator.mul(@denominator)),
    @denominator.mul(other.denominator),
  )
}

pub fn Fraction.times(self, other: Fraction) -> Fraction {
  Fraction(@numerator.mul(other.numerator), @denominator.mul(other.denominator))
}

// Returns 1 minus this fraction.
pub fn Fraction.complement(self) -> Fraction {
  Fraction(@denominator.sub(@numerator), @denominator)
}

pub fn Fraction.reciprocal(self) -> Fraction {
  require @numerator.sign() > 0
  proved require @numerator.value() > 0  // No caller may leave this to the test at run time.
  claim result.numerator == @denominator and result.denominator == @numerator

  Fraction(@denominator, @numerator)
}

// Returns the same value in lowest terms.
pub fn Fraction.reduced(self) -> Fraction {
  claim result.equals(@numerator.value(), @denominator.value())

  common = @numerator.magnitude.gcd(@denominator.magnitude).to_integer()
  Fraction(divide_exactly(@numerator, common), divide_exactly(@denominator, common))
}

fn divide_exactly(multiple: Integer, factor: Integer) -> Integer {
  claim result.value() * factor.value() == multiple.value()

  division = multiple.div_rem_floor(factor) else panic("a common factor isn't 0")
  if not division.remainder.is_zero() { panic("a common factor leaves no remainder") }
  division.quotient
}

// Writes the fraction as 3/4, or as 3 if its denominator is 1.
pub fn Fraction.exact_text(self) -> Text {
  if @denominator.to_int() == 1 { "{@numerator}" } else { "{@numerator}/{@denominator}" }
}

// Writes the nearest decimal with this many places. A tie goes to the even digit.
pub fn Fraction.to_fixed(self, places: Size) -> Text {
  require places > 0, not @numerator.negative

  scaled = @numerator.mul(Integer.from_int(10).pow(places))
  units = scaled.div_rounded(@denominator, :half_even) else panic("a denominator isn't 0")
  var digits = units.decimal().pad_start(places + 1, '0')
  digits.insert(digits.size - places, ".")
  digits
}
