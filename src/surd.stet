// Exact rounding of numbers that have a square root in them.
part proofs/surd

import big { Integer }
import ./fraction { Fraction }

// Returns the whole number that's nearest to `base + multiple * sqrt(radicand)`. A tie goes to the
// even one.
pub fn round_surd(base: Fraction, multiple: Fraction, radicand: Fraction) -> Integer {
  require not radicand.numerator.negative

  spec number = Surd {
    base: ratio_of(base),
    multiple: ratio_of(multiple),
    radicand: ratio_of(radicand),
  }

  claim number.rounds_to(result.value())

  square = signed_square(multiple).times(radicand)
  root = whole_part(square).magnitude.sqrt()

  // This is within 2 of the answer.
  var nearest =
    whole_part(base).add(Integer.from_sign_and_magnitude(square.numerator.negative, root))
  while not rounds_above(nearest.sub_int(1), base, square) { nearest = nearest.sub_int(1) }
  while rounds_above(nearest, base, square) {
    invariant passes_half(nearest.value() - 1, ratio_of(base), ratio_of(square))

    nearest = nearest.add_int(1)
  }

  proof halves_agree(number, ratio_of(square), 2 * nearest.value() - 1)
  proof halves_agree(number, ratio_of(square), 2 * nearest.value() + 1)
  nearest
}

// Whether `base` plus the number whose signed square is `square` rounds to more than `whole`.
fn rounds_above(whole: Integer, base: Fraction, square: Fraction) -> Bool {
  claim result == passes_half(whole.value(), ratio_of(base), ratio_of(square))

  halfway = Fraction(whole.mul_int(2).add_int(1), Integer.from_int(2))
  gap = halfway.minus(base)
  proof side_of_gap(2 * whole.value() + 1, ratio_of(base), ratio_of(square), ratio_of(gap))
  side = square.minus(signed_square(gap)).sign()
  side > 0 or (side == 0 and whole.magnitude.is_odd())
}

// Returns `x * |x|`. Numbers are in the same order as their signed squares, so a root can be
// compared without being taken.
fn signed_square(x: Fraction) -> Fraction {
  claim result.numerator.value() == x.numerator.value() * x.numerator.value().abs()
  claim result.denominator.value() == x.denominator.value() * x.denominator.value()

  x.times(Fraction(x.numerator.abs(), x.denominator))
}

fn whole_part(x: Fraction) -> Integer {
  x.numerator.div_rounded(x.denominator, :down) else panic("a denominator isn't 0")
}

pub spec data Ratio { top: Int, bottom: Int }

pub spec fn ratio_of(x: Fraction) -> Ratio {
  Ratio { top: x.numerator.value(), bottom: x.denominator.value() }
}

// The number `base + multiple * sqrt(radicand)`.
pub spec data Surd { base: Ratio, multiple: Ratio, radicand: Ratio }

// Whether the number is within a half of `whole`, and just a half away only if that's even.
pub spec fn Surd.rounds_to(self, whole: Int) -> Bool {
  opaque
  (over_low, over_high) = (@versus_halves(2 * whole - 1), @versus_halves(2 * whole + 1))
  if whole % 2 == 0 { over_low >= 0 and over_high <= 0 } else { over_low > 0 and over_high < 0 }
}

// This has the sign of the number minus `halves / 2`.
spec fn Surd.versus_halves(self, halves: Int) -> Int {
  gap = Ratio { top: halves * @base.bottom - 2 * @base.top, bottom: 2 * @base.bottom }
  @multiple.top * @multiple.top.abs() * @radicand.top * (gap.bottom * gap.bottom)
    - gap.top * gap.top.abs() * (@multiple.bottom * @multiple.bottom * @radicand.bottom)
}
