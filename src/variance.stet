// The Horvitz-Thompson estimate of each total's variance.
import big { Integer }
import ./fraction { Fraction }
import ./pairs { Pairs }
import ./survey { Survey }

// `total` is a position in the list of totals.
pub fn exact_variance(survey: Survey, total: Size) -> Fraction {
  pairs = Pairs(survey, [total])

  // Terms with the same denominator are added first, to keep the common one short.
  var numerators = Map<Integer, Integer>()
  for group in 0..pairs.group_count() {
    for term in pairs.terms(group) {
      part = term.factor.reduced()
      edit numerator = numerators.get_or_insert(part.denominator, Integer.from_int(0))
      numerator = numerator.add(part.numerator.mul(term.products[0]))
    }
  }

  sum(numerators.map((denominator, numerator) => Fraction(numerator, denominator)))
}

// Adding halves leaves only a few multiplications of long numbers.
fn sum(parts: [Fraction]) -> Fraction {
  if parts.size <= 1 { return parts.first() else Fraction.whole(0) }
  half = parts.size / 2
  sum(parts[..half]).plus(sum(parts[half..]))
}
