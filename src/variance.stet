// The Horvitz-Thompson estimate of each total's variance.
import big { Integer }
import ./fraction { Fraction }
import ./pairs { Pairs }
import ./survey { Survey }
import ./totals { Total }

// A number is somewhere from `low` to `low + width`, in units of 1 / `scale`.
pub type Bounds { low: Integer, width: Integer, scale: Integer }
  claim @scale.value() > 0

pub fn Bounds.lowest(self) -> Fraction { Fraction(@low, @scale) }
pub fn Bounds.highest(self) -> Fraction { Fraction(@low.add(@width), @scale) }

// Returns bounds on each total's variance, by rounding every factor down to `bits` binary places.
pub fn variance_bounds(survey: Survey, totals: [Total], bits: Size) -> List<Bounds> {
  pairs = Pairs(survey, totals)
  (zero, scale) = (Integer.from_int(0), Integer.from_int(1).shl(bits))
  var all = List.filled(totals.size, Bounds { low: zero, width: zero, scale })
  for group in 0..pairs.group_count() {
    for term in pairs.terms(group) {
      units = term.factor.numerator.mul(scale).div_rem_floor(term.factor.denominator)
        else panic("a denominator isn't 0")
      for at, product in term.products {
        edit bounds = all[at]
        bounds.low = bounds.low.add(units.quotient.mul(product))
        if not units.remainder.is_zero() { bounds.width = bounds.width.add(product) }
      }
    }
  }

  all
}

// For a national survey this is slow, since the common denominator can have millions of digits.
pub fn exact_variance(survey: Survey, total: Total) -> Fraction {
  pairs = Pairs(survey, [total])

  // Terms with the same denominator are added first, to keep the common one short.
  var numerators = Map<Integer, Integer>()
  for group in 0..pairs.group_count() {
    for term in pairs.terms(group) {
      part = term.factor.reduced()
      edit numerator = numerators.get_or_insert(part.denominator, Integer.from_int(0))
      numerator = numerator.add(part.numerator.mul(term.products[0]))
    }
  }

  sum(numerators.map((denominator, numerator) => Fraction(numerator, denominator)))
}

// Adding halves leaves only a few multiplications of long numbers.
fn sum(parts: [Fraction]) -> Fraction {
  if parts.size <= 1 { return parts.first() else Fraction.whole(0) }
  half = parts.size / 2
  sum(parts[..half]).plus(sum(parts[half..]))
}
