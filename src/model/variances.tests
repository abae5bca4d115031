// Checks the joint chances, the variances and the errors against the model.
import random
import ../errors { estimates_of }
import ../fraction { Fraction, ratio }
import ../helpers { tables_of }
import ../joint { Spread, joint_chance }
import ../survey { Survey }
import ../totals { totals }
import ../variance { exact_variance, variance_bounds }
import ../warnings { about_results }
import ./countries {
  Country, Household, Sample, Visit, crowded_country, has, household_count, members, share_reaching,
  site_count,
}

fn share_reaching_both(samples: [Sample], a: Household, b: Household) -> Int {
  share_reaching(samples.filter(sample => (sample.sites & a.camps) != 0), b.camps)
}

// Adds up the variance one ordered pair at a time, with chances that come from the samples.
pub fn variance_by_pairs(samples: [Sample], counted: [Household], total: Int) -> Fraction {
  whole = samples.sum(sample => sample.share)
  var variance = Fraction.whole(0)
  for a in counted {
    for b in counted {
      weights =
        ratio(whole * whole, share_reaching(samples, a.camps) * share_reaching(samples, b.camps))
      factor = weights.plus(ratio(-whole, share_reaching_both(samples, a, b)))
      amounts = Fraction.whole(a.amount(total) * b.amount(total))
      variance = variance.plus(factor.times(amounts)).reduced()
    }
  }

  variance
}

// Whether there are two sites that can each be drawn, but never together.
fn keeps_sites_apart(samples: [Sample]) -> Bool {
  drawable =
    members((1 << site_count) - 1).filter(site => samples.any(sample => has(sample.sites, site)))
  drawable.any(
    a => drawable.any(
      b => samples.all(sample => not (has(sample.sites, a) and has(sample.sites, b)))
    )
  )
}

// Each sample has a survey, whose totals are about the `reachable` households.
pub fn check_average_variances(samples: [Sample], surveys: [Survey], reachable: [Household]) {
  whole = samples.sum(sample => sample.share)
  for total in 0..2 {
    truth = Fraction.whole(reachable.sum(household => household.amount(total)))
    var excess = Fraction.whole(0)
    for at, survey in surveys {
      found = totals(survey)[total]
      error = found.weighted.minus(truth)
      difference = exact_variance(survey, found).minus(error.times(error))
      excess = excess.plus(difference.times(ratio(samples[at].share, whole))).reduced()
    }

    // The true variance takes off the amounts' product for each pair that no sample can show.
    unseen = reachable.sum(a => {
      reachable
        .filter(b => share_reaching_both(samples, a, b) == 0)
        .sum(b => a.amount(total) * b.amount(total))
    })

    expect excess == Fraction.whole(unseen)
    expect unseen == 0 or keeps_sites_apart(samples)
  }
}

test "a joint chance is that of drawing a sample that reaches both households" (seed: u64) {
  var rng = random.new(seed)
  country = Country(edit rng)
  (samples, survey) = (country.samples(), country.survey([]))
  whole = samples.sum(sample => sample.share)
  spreads =
    List.filled_by(household_count, at => Spread(survey.camps.by_stratum("h{at}", survey.frame)))
  for first, a in country.households {
    for second, b in country.households {
      shared = members(a.camps & b.camps).filter_map(site => survey.frame.district_name("s{site}"))
      joint = joint_chance(spreads[first], spreads[second], shared)
      expect joint.numerator.mul_int(whole)
        == joint.denominator.mul_int(share_reaching_both(samples, a, b))
    }
  }
}

test "a variance is the sum over each pair of counted households, and no others" (seed: u64) {
  var rng = random.new(seed)
  country = crowded_country(edit rng)
  samples = country.samples()
  sample = samples[rng.below(samples.size)]

  // A stray or a repeat reports other sheep than the interview that counts.
  var visits = country.visits(sample)
  rng.shuffle(edit visits)
  extras = country.stray_visits(edit rng).map(visit => Visit { ..visit, extra_sheep: 1 })
  survey = country.survey_given(sample, visits + extras)
  counted = country.households.filter(household => (household.camps & sample.sites) != 0)
  for at, total in totals(survey) {
    expect exact_variance(survey, total).reduced() == variance_by_pairs(samples, counted, at)
  }
}

test "averaged over every sample, a variance is the true one, or more if sites are kept apart" (
  seed: u64,
) {
  var rng = random.new(seed)
  country = crowded_country(edit rng)
  samples = country.samples()
  surveys = samples.map(sample => country.survey(country.visits(sample)))
  reachable = country.households.filter(household => share_reaching(samples, household.camps) > 0)
  check_average_variances(samples, surveys, reachable)
}

test "a variance is within its bounds, and how close they are never changes the errors" (
  seed: u64,
) {
  var rng = random.new(seed)
  country = crowded_country(edit rng)
  samples = country.samples()
  survey = country.survey(country.visits(samples[rng.below(samples.size)]))
  (all, estimates) = (totals(survey), estimates_of(survey, with_errors: true))
  for bits in 0..40 by 3 {
    expect estimates_of(survey, with_errors: true, bits: bits) == estimates
    for at, bounds in variance_bounds(survey, all, bits) {
      exact = exact_variance(survey, all[at])
      expect exact.minus(bounds.lowest()).numerator.sign() >= 0
      expect bounds.highest().minus(exact).numerator.sign() >= 0
    }
  }
}

test "errors may be too high just if the plan keeps sites apart, whoever is interviewed" (
  seed: u64,
) {
  var rng = random.new(seed)
  country = Country(edit rng)
  survey = country.survey(country.stray_visits(edit rng))
  warnings = about_results(survey, estimates_of(survey, with_errors: true))
  expect warnings.any(warning => warning.starts_with("errors may be too high"))
    == keeps_sites_apart(country.samples())
}

test "asking for errors never changes a chance, a weight, a flag or a total" (seed: u64) {
  var rng = random.new(seed)
  country = crowded_country(edit rng)
  samples = country.samples()
  strays = country.stray_visits(edit rng)
  survey = country.survey(
    country.visits(samples[rng.below(samples.size)]) + copy strays.first_items(rng.below(3))
  )
  (without, with_errors) = (tables_of(survey), tables_of(survey, with_errors: true))
  expect with_errors.lines().size == without.lines().size
  for at, line in without.lines() {
    is_total = at > survey.outcomes.size + 1
    longer = with_errors.lines()[at]
    expect if is_total { longer.starts_with("{line}  ") } else { longer == line }
  }

  before = about_results(survey)
  expect about_results(survey, estimates_of(survey, with_errors: true)).first_items(before.size)
    == before
}
