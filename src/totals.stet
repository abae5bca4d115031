// Estimates for the whole population, which are exact until they're printed.
part proofs/totals

import big { Integer }
import ./fraction { Fraction }
import ./interviews { Interview }
import ./survey { Survey }
import ./weights { Outcome }

// `sampled` is the plain total of the counted households, and `estimate` is the weighted one.
pub data Total { quantity: Text, sampled: Integer, estimate: Fraction }

// Returns the number of households, and then the total of each kind of livestock.
pub fn totals(survey: Survey) -> List<Total> {
  claim result.size == survey.interviews.livestock.names.size + 1
  claim result[0].is_of(
    "households",
    survey.outcomes,
    survey.interviews.all.map(each => Size(if survey.covers(each.household) { 1 } else { 0 })),
  )

  claim every kind, name in survey.interviews.livestock.names {
    result[kind + 1].is_of(
      name,
      survey.outcomes,
      survey.interviews.all.map(each => if survey.covers(each.household) {
        each.herd[kind]
      } else {
        0
      }),
    )
  }

  // No total can be mistaken for another.
  claim result.all_distinct(each => each.quantity)

  var all: List<Total> = [total("households", survey.outcomes, covered_amounts(survey, _ => 1))]
  for kind, name in survey.interviews.livestock.names {
    all.push(
      total(name, survey.outcomes, covered_amounts(survey, interview => interview.herd[kind]))
    )
  }

  all
}

// Returns each interview's amount, or 0 if the totals aren't about its household.
fn covered_amounts(survey: Survey, amount: fn(Interview) -> Size) -> List<Size> {
  survey.interviews.all.map(each => if survey.covers(each.household) { amount(each) } else { 0 })
}

fn total(quantity: Str, outcomes: [Outcome], amounts: [Size]) -> Total {
  require amounts.size == outcomes.size
  claim result.is_of(quantity, outcomes, amounts)

  var sampled = Integer.from_int(0)
  for at, outcome in outcomes {
    invariant sampled.value() == counted_sum(outcomes[..at], amounts[..at])

    if outcome is :counted(_) { sampled = sampled.add_int(amounts[at]) }
  }

  Total { quantity, sampled, estimate: weighted_sum(outcomes, amounts) }
}

// Adds up each counted interview's amount times its weight.
//
// The sum's denominator grows with each household, so adding one at a time would take quadratic
// time. Adding halves leaves only a few multiplications of long numbers.
fn weighted_sum(outcomes: [Outcome], amounts: [Size]) -> Fraction {
  require amounts.size == outcomes.size
  claim result.numerator.value() == sum_top(outcomes, amounts)
  claim result.denominator.value() == sum_bottom(outcomes)

  if outcomes.size > 1 {
    half = outcomes.size / 2
    proof sum_splits(outcomes, amounts, half)
    return weighted_sum(outcomes[..half], amounts[..half])
      .plus(weighted_sum(outcomes[half..], amounts[half..]))
  }

  [:counted(weighting)] = outcomes else return Fraction.whole(0)
  weighting.weight.times(Fraction.whole(amounts[0]))
}

// Whether this has the name, and the plain and weighted sums of the counted interviews' amounts.
spec fn Total.is_of(self, quantity: Str, outcomes: [Outcome], amounts: [Size]) -> Bool {
  opaque
  amounts.size == outcomes.size
    and @quantity == quantity
    and @sampled.value() == counted_sum(outcomes, amounts)
    and @estimate.equals(sum_top(outcomes, amounts), sum_bottom(outcomes))
}

spec fn counted_sum(outcomes: [Outcome], amounts: [Size]) -> Int {
  require amounts.size == outcomes.size

  range_list(0, outcomes.size).sum(at => if outcomes[at] is :counted(_) { amounts[at] } else { 0 })
}

// These two are the sum as it's done by hand. Each counted interview in turn adds its amount
// divided by its chance, and any other interview adds nothing.
spec fn sum_top(outcomes: [Outcome], amounts: [Size]) -> Int {
  require amounts.size == outcomes.size

  if outcomes.is_empty() { return 0 }
  last = outcomes.size - 1
  top = sum_top(outcomes[..last], amounts[..last])
  :counted(weighting) = outcomes[last] else return top
  top * weighting.chance.numerator.value()
    + amounts[last] * weighting.chance.denominator.value() * sum_bottom(outcomes[..last])
}

spec fn sum_bottom(outcomes: [Outcome]) -> Int {
  claim result > 0

  if outcomes.is_empty() { return 1 }
  last = outcomes.size - 1
  bottom = sum_bottom(outcomes[..last])
  :counted(weighting) = outcomes[last] else return bottom
  bottom * weighting.chance.numerator.value()
}
