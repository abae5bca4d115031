// Totals for the whole population, which are exact until they're printed.
part proofs/totals

import big { Integer }
import ./fraction { Fraction }
import ./survey { Survey }
import ./weights { Outcome }

// `amounts` has what each interview adds, which is 0 unless it's counted and the totals are about
// its household. `sampled` is their plain sum, and `weighted` gives each its weight.
pub data Total { quantity: Text, amounts: List<Size>, sampled: Integer, weighted: Fraction }

// Returns the number of households, and then the total of each kind of livestock.
pub fn totals(survey: Survey) -> List<Total> {
  claim result.size == survey.interviews.livestock.names.size + 1
  claim result[0].is_of("households", survey, survey.interviews.all.map(_ => Size(1)))
  claim every kind, name in survey.interviews.livestock.names {
    result[kind + 1].is_of(name, survey, survey.interviews.all.map(each => each.herd[kind]))
  }

  // No total can be mistaken for another.
  claim result.all_distinct(each => each.quantity)

  interviews = survey.interviews.all
  var all: List<Total> = [Total("households", survey, interviews.map(_ => Size(1)))]
  for kind, name in survey.interviews.livestock.names {
    all.push(Total(name, survey, interviews.map(interview => interview.herd[kind])))
  }

  all
}

// `reported` has how much of the quantity each interview found.
fn Total.new(quantity: Str, survey: Survey, reported: [Size]) -> Total {
  require reported.size == survey.interviews.all.size
  claim result.is_of(quantity, survey, reported)

  amounts = List<Size>.filled_by(reported.size, at => {
    household = survey.interviews.all[at].household
    if survey.outcomes[at] is :counted(_) and survey.covers(household) { reported[at] } else { 0 }
  })

  var sampled = Integer.from_int(0)
  for at, amount in amounts {
    invariant sampled.value() == counted_sum(survey.outcomes[..at], amounts[..at])

    sampled = sampled.add_int(amount)
  }

  weighted = weighted_sum(survey.outcomes, amounts)
  Total { quantity, amounts, sampled, weighted }
}

// Adds up each counted interview's amount times its weight.
//
// The sum's denominator grows with each household, so adding one at a time would take quadratic
// time. Adding halves leaves only a few multiplications of long numbers.
fn weighted_sum(outcomes: [Outcome], amounts: [Size]) -> Fraction {
  require amounts.size == outcomes.size
  claim result.numerator.value() == sum_top(outcomes, amounts)
  claim result.denominator.value() == sum_bottom(outcomes)

  if outcomes.size > 1 {
    half = outcomes.size / 2
    proof sum_splits(outcomes, amounts, half)
    return weighted_sum(outcomes[..half], amounts[..half])
      .plus(weighted_sum(outcomes[half..], amounts[half..]))
  }

  [:counted(weighting)] = outcomes else return Fraction.whole(0)
  weighting.weight.times(Fraction.whole(amounts[0]))
}

// Whether this has the name, what was `reported` at just the counted interviews of the households
// that the survey covers, and the plain and weighted sums of that.
spec fn Total.is_of(self, quantity: Str, survey: Survey, reported: [Size]) -> Bool {
  opaque
  outcomes = survey.outcomes
  @quantity == quantity
    and reported.size == outcomes.size
    and @amounts.size == outcomes.size
    and every at, interview in survey.interviews.all {
      @amounts[at] == match outcomes[at] {
        :counted(_) if survey.covers(interview.household) => reported[at]
        else => 0
      }
    }
    and @sampled.value() == counted_sum(outcomes, @amounts)
    and @weighted.equals(sum_top(outcomes, @amounts), sum_bottom(outcomes))
}

spec fn counted_sum(outcomes: [Outcome], amounts: [Size]) -> Int {
  require amounts.size == outcomes.size

  range_list(0, outcomes.size).sum(at => if outcomes[at] is :counted(_) { amounts[at] } else { 0 })
}

// These two are the sum as it's done by hand. Each counted interview in turn adds its amount
// divided by its chance, and any other interview adds nothing.
spec fn sum_top(outcomes: [Outcome], amounts: [Size]) -> Int {
  require amounts.size == outcomes.size

  if outcomes.is_empty() { return 0 }
  last = outcomes.size - 1
  top = sum_top(outcomes[..last], amounts[..last])
  :counted(weighting) = outcomes[last] else return top
  top * weighting.chance.numerator.value()
    + amounts[last] * weighting.chance.denominator.value() * sum_bottom(outcomes[..last])
}

spec fn sum_bottom(outcomes: [Outcome]) -> Int {
  claim result > 0

  if outcomes.is_empty() { return 1 }
  last = outcomes.size - 1
  bottom = sum_bottom(outcomes[..last])
  :counted(weighting) = outcomes[last] else return bottom
  bottom * weighting.chance.numerator.value()
}
