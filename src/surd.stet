// Exact rounding of numbers that have a square root in them.
import big { Integer }
import ./fraction { Fraction }

// Returns the whole number that's nearest to `base + multiple * sqrt(radicand)`. A tie goes to the
// even one.
pub fn round_surd(base: Fraction, multiple: Fraction, radicand: Fraction) -> Integer {
  require not radicand.numerator.negative

  square = signed_square(multiple).times(radicand)
  root = whole_part(square).magnitude.sqrt()

  // This is within 2 of the answer.
  var nearest =
    whole_part(base).add(Integer.from_sign_and_magnitude(square.numerator.negative, root))
  while not rounds_above(nearest.sub_int(1), base, square) { nearest = nearest.sub_int(1) }
  while rounds_above(nearest, base, square) { nearest = nearest.add_int(1) }
  nearest
}

// Whether `base` plus the number whose signed square is `square` rounds to more than `whole`.
fn rounds_above(whole: Integer, base: Fraction, square: Fraction) -> Bool {
  halfway = Fraction(whole.mul_int(2).add_int(1), Integer.from_int(2))
  side = square.minus(signed_square(halfway.minus(base))).numerator.sign()
  side > 0 or (side == 0 and whole.magnitude.is_odd())
}

// Returns `x * |x|`. Numbers are in the same order as their signed squares, so a root can be
// compared without being taken.
fn signed_square(x: Fraction) -> Fraction { x.times(Fraction(x.numerator.abs(), x.denominator)) }

fn whole_part(x: Fraction) -> Integer {
  x.numerator.div_rounded(x.denominator, :down) else panic("a denominator isn't 0")
}
