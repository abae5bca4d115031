// How far each total may be off by the luck of the draw.
import big { Integer }
import ./fraction { Fraction }
import ./surd { Ratio, Surd, ratio_of, round_surd }
import ./survey { Survey }
import ./totals { Total, totals }
import ./variance { Bounds, exact_variance, variance_bounds }

// A total, with its errors if they were asked for.
pub data Estimate { total: Total, errors: Errors? = none }

// Each number is in hundredths, and was rounded once from its exact value. There's no margin if the
// variance is below 0, even if it rounds to 0.
pub data Errors { variance: Integer, margin: Margin? }
pub data Margin { standard_error: Integer, cv_percent: Integer?, low_95: Integer, high_95: Integer }

// A 95% interval reaches 1.96 standard errors to each side.
const reach_in_hundredths = 196

// This leaves the bounds very close, even on a variance of the largest counts.
const usual_bits = 256

// Returns an estimate for each total, in their order. `bits` only affects the speed.
pub fn estimates_of(
  survey: Survey,
  with_errors: Bool = false,
  bits: Size = usual_bits,
) -> List<Estimate> {
  all = totals(survey)
  if not with_errors { return all.map(total => Estimate { total }) }

  bounds = variance_bounds(survey, all, bits)
  List.filled_by(all.size, at => {
    Estimate { total: all[at], errors: errors_of(survey, all[at], bounds[at]) }
  })
}

// Each number moves just one way as the variance grows. So if both of the variance's bounds give
// the same errors, its exact value does too, and that's only needed at or very near a tie or 0.
fn errors_of(survey: Survey, total: Total, bounds: Bounds) -> Errors {
  errors = Errors(total, bounds.lowest())
  if errors == Errors(total, bounds.highest()) { return errors }
  Errors(total, exact_variance(survey, total))
}

fn Errors.new(total: Total, variance: Fraction) -> Errors {
  claim big.is_rounded_quotient(
    result.variance.value(),
    100 * variance.numerator.value(),
    variance.denominator.value(),
    :half_even,
  )

  claim (result.margin is none) == (variance.numerator.value() < 0)
  claim if result.margin is some(margin) { margin.is_of(total, variance) }

  hundredths = variance.numerator.mul_int(100).div_rounded(variance.denominator, :half_even)
  Errors {
    variance: hundredths else panic("a denominator isn't 0"),
    margin: if variance.sign() < 0 { none } else { Margin(total, variance) },
  }
}

fn Margin.new(total: Total, variance: Fraction) -> Margin {
  require not variance.numerator.negative
  claim result.is_of(total, variance)

  zero = Fraction.whole(0)
  weighted = total.weighted.times(Fraction.whole(100))
  seen = total.sampled.mul_int(100)
  low = round_surd(weighted, Fraction.whole(-reach_in_hundredths), variance)
  Margin {
    standard_error: round_surd(zero, Fraction.whole(100), variance),
    cv_percent: if total.weighted.sign() > 0 {
      round_surd(zero, total.weighted.reciprocal().times(Fraction.whole(100 * 100)), variance)
    } else {
      none
    },
    low_95: if low.compare(seen) < 0 { seen } else { low },
    high_95: round_surd(weighted, Fraction.whole(reach_in_hundredths), variance),
  }
}

// Unlike an Int that a claim says exists, this may have any size.
spec data Whole { value: Int }

// Whether each number is the nearest hundredth to the one that this total and variance give.
spec fn Margin.is_of(self, total: Total, variance: Fraction) -> Bool {
  opaque
  (Ratio { top, bottom }, radicand) = (ratio_of(total.weighted), ratio_of(variance))
  (zero, weighted) = (Ratio { top: 0, bottom: 1 }, Ratio { top: 100 * top, bottom })
  error = Surd { base: zero, multiple: Ratio { top: 100, bottom: 1 }, radicand }
  percent = Surd { base: zero, multiple: Ratio { top: 10_000 * bottom, bottom: top }, radicand }
  low = Surd { base: weighted, multiple: Ratio { top: -196, bottom: 1 }, radicand }
  high = Surd { base: weighted, multiple: Ratio { top: 196, bottom: 1 }, radicand }
  error.rounds_to(@standard_error.value())
    and match @cv_percent {
      some(cv) => top > 0 and percent.rounds_to(cv.value())
      none => top <= 0
    }
    and any rounded: Whole {
      low.rounds_to(rounded.value)
        and @low_95.value() == max(rounded.value, 100 * total.sampled.value())
    }
    and high.rounds_to(@high_95.value())
}
