// Checks the rules against the model in model/.
import random
import ./errors { errors_of }
import ./fraction { Fraction, ratio }
import ./helpers { sheets_of }
import ./joint { Spread, joint_chance }
import ./report
import ./totals { totals }
import ./variance { exact_variance, variance_bounds }
import ./warnings { about_results }
import ./model/arithmetic { Ratio }
import ./model/countries {
  Country, Household, Sample, Visit, crowded_country, district_count, has, household_count, members,
  share_reaching, site_count, warnings_of,
}

test "every sample is accepted, and each chance is the share that reach the household" (seed: u64) {
  var rng = random.new(seed)
  country = Country(edit rng)
  samples = country.samples()
  whole = samples.sum(sample => sample.share)
  for sample in samples {
    visits = country.visits(sample)
    for at, outcome in country.survey(visits).outcomes {
      household = visits[at].household
      if visits[..at].any(earlier => earlier.household == household) {
        expect outcome is :repeat(_)
        continue
      }

      :counted(weighting) = outcome else panic("a household that was reached isn't counted")
      reaching = share_reaching(samples, country.households[household].camps)
      expect weighting.chance.numerator.mul_int(whole)
        == weighting.chance.denominator.mul_int(reaching)
    }
  }
}

test "averaged over every sample, the totals are the true ones" (seed: u64) {
  var rng = random.new(seed)
  country = Country(edit rng)
  samples = country.samples()
  var households = Fraction.whole(0), sheep = Fraction.whole(0)
  for sample in samples {
    survey = country.survey(country.visits(sample))
    estimates = totals(survey)
    households =
      households.plus(estimates[0].estimate.times(Fraction.whole(sample.share))).reduced()
    sheep = sheep.plus(estimates[1].estimate.times(Fraction.whole(sample.share))).reduced()
  }

  whole = samples.sum(sample => sample.share)
  reachable = country.households.filter(household => share_reaching(samples, household.camps) > 0)
  expect households == Fraction.whole(whole * reachable.size)
  expect sheep == Fraction.whole(whole * reachable.sum(household => household.sheep))
}

test "what's printed has the model's weights, totals and warnings" (seed: u64) {
  var rng = random.new(seed)
  country = Country(edit rng)
  samples = country.samples()
  whole = samples.sum(sample => sample.share)

  // These are one sample's interviews and up to two strays.
  var visits = country.visits(samples[rng.below(samples.size)])
  strays = country.stray_visits(edit rng)
  visits.extend(strays.first_items(rng.below(3)))
  for edit visit in visits { visit.extra_sheep = rng.below(2) }
  rng.shuffle(edit visits)

  survey = country.survey(visits)
  printed = report.weights_csv(survey)
  rows = printed.lines()
  expect rows.size == 1 + visits.size

  unflagged = country.unflagged(samples, visits)
  var counted = List<Visit>(), households = Ratio(0, 1), sheep = Ratio(0, 1)
  var warnings = Map<Text, Int>()
  for at, visit in visits {
    (row, start) = (rows[at + 1], "h{visit.household},s{visit.site}")
    if not unflagged.has(visit) {
      expect row == "{start},flagged,,,,,{country.flag_reason(samples, visits, visit)}"
      warnings.increment("flagged and given no weight")
    } else if visits[..at].find_where(
      other => other.household == visit.household and unflagged.has(other)
    ) is some(first) {
      differs = visits[first].extra_sheep != visit.extra_sheep
      ending = if differs { " with different livestock" } else { "" }
      expect row == "{start},repeat,,,,,counted on line {first + 2}{ending}"
      if differs { warnings.increment("repeated with different livestock") }
    } else {
      reaching = share_reaching(samples, country.households[visit.household].camps)
      (chance, weight) = (Ratio(reaching, whole), Ratio(whole, reaching))
      numbers = "{chance.exact()},{weight.exact()},{chance.rounded(10)},{weight.rounded(6)}"
      unlisted = country.unlisted(visit.household).join("; ")
      note = if unlisted.is_empty() { "" } else { "unlisted camps add no chance: {unlisted}" }
      expect row == "{start},counted,{numbers},{note}"
      if not unlisted.is_empty() {
        warnings.increment("with a camp that isn't on the list of sites")
      }

      counted.push(visit)
      households = households.plus(1, weight)
      sheep = sheep.plus(country.sheep(visit), weight)
    }
  }

  expect report.totals_csv(survey) == """
    total,sampled,weighted
    households,{counted.size},{households.rounded(2)}
    sheep,{counted.sum(visit => country.sheep(visit))},{sheep.rounded(2)}

    """
  expect warnings_of(sheets_of(country.files(visits)))
    == warnings.map((warning, count) => "{count.with_noun("interview", "interviews")} {warning}")
      + country.unvisited_warnings(visits)
      + country.missing_strata_warnings(samples, visits)
      + country.undrawn_warnings(samples)
}

fn share_reaching_both(samples: [Sample], a: Household, b: Household) -> Int {
  share_reaching(samples.filter(sample => (sample.sites & a.camps) != 0), b.camps)
}

test "a joint chance is the share of the samples that reach both households" (seed: u64) {
  var rng = random.new(seed)
  country = Country(edit rng)
  (samples, survey) = (country.samples(), country.survey([]))
  whole = samples.sum(sample => sample.share)
  spreads =
    List.filled_by(household_count, at => Spread(survey.camps.by_stratum("h{at}", survey.frame)))
  for first, a in country.households {
    for second, b in country.households {
      shared = members(a.camps & b.camps).filter_map(site => survey.frame.district_name("s{site}"))
      joint = joint_chance(spreads[first], spreads[second], shared)
      expect joint.numerator.mul_int(whole)
        == joint.denominator.mul_int(share_reaching_both(samples, a, b))
    }
  }
}

// Adds up the variance one ordered pair at a time, with chances that come from the samples.
fn variance_by_pairs(samples: [Sample], counted: [Household], total: Int) -> Fraction {
  whole = samples.sum(sample => sample.share)
  var variance = Fraction.whole(0)
  for a in counted {
    for b in counted {
      weights =
        ratio(whole * whole, share_reaching(samples, a.camps) * share_reaching(samples, b.camps))
      factor = weights.plus(ratio(-whole, share_reaching_both(samples, a, b)))
      amounts = Fraction.whole(a.amount(total) * b.amount(total))
      variance = variance.plus(factor.times(amounts)).reduced()
    }
  }

  variance
}

test "a variance is the sum over each pair of counted households, and no others" (seed: u64) {
  var rng = random.new(seed)
  country = crowded_country(edit rng)
  samples = country.samples()
  sample = samples[rng.below(samples.size)]

  // A stray or a repeat reports other sheep than the interview that counts.
  var visits = country.visits(sample)
  rng.shuffle(edit visits)
  extras = country.stray_visits(edit rng).map(visit => Visit { ..visit, extra_sheep: 1 })
  survey = country.survey_given(sample, visits + extras)
  counted = country.households.filter(household => (household.camps & sample.sites) != 0)
  for total in 0..2 {
    expect exact_variance(survey, total).reduced() == variance_by_pairs(samples, counted, total)
  }
}

// Whether there are two sites that can each be drawn, but never together.
fn keeps_sites_apart(samples: [Sample]) -> Bool {
  drawable =
    members((1 << site_count) - 1).filter(site => samples.any(sample => has(sample.sites, site)))
  drawable.any(
    a => drawable.any(
      b => samples.all(sample => not (has(sample.sites, a) and has(sample.sites, b)))
    )
  )
}

// Each sample has a survey, whose totals are about the `reachable` households.
fn check_average_variances(samples: [Sample], surveys: [Survey], reachable: [Household]) {
  whole = samples.sum(sample => sample.share)
  for total in 0..2 {
    truth = Fraction.whole(reachable.sum(household => household.amount(total)))
    var excess = Fraction.whole(0)
    for at, survey in surveys {
      error = totals(survey)[total].estimate.minus(truth)
      difference = exact_variance(survey, total).minus(error.times(error))
      excess = excess.plus(difference.times(ratio(samples[at].share, whole))).reduced()
    }

    // The true variance takes off the amounts' product for each pair that no sample can show.
    unseen = reachable.sum(a => {
      reachable
        .filter(b => share_reaching_both(samples, a, b) == 0)
        .sum(b => a.amount(total) * b.amount(total))
    })

    expect excess == Fraction.whole(unseen)
    expect unseen == 0 or keeps_sites_apart(samples)
  }
}

test "averaged over every sample, a variance is the true one, or more if sites are kept apart" (
  seed: u64,
) {
  var rng = random.new(seed)
  country = crowded_country(edit rng)
  samples = country.samples()
  surveys = samples.map(sample => country.survey(country.visits(sample)))
  reachable = country.households.filter(household => share_reaching(samples, household.camps) > 0)
  check_average_variances(samples, surveys, reachable)
}

test "errors may be too high just if the plan keeps sites apart, whoever is interviewed" (
  seed: u64,
) {
  var rng = random.new(seed)
  country = Country(edit rng)
  survey = country.survey(country.stray_visits(edit rng))
  warnings = about_results(survey, errors_of(survey))
  expect warnings.any(warning => warning.starts_with("errors may be too high"))
    == keeps_sites_apart(country.samples())
}

test "asking for errors never changes a chance, a weight, a flag or a total" (seed: u64) {
  var rng = random.new(seed)
  country = crowded_country(edit rng)
  samples = country.samples()
  strays = country.stray_visits(edit rng)
  survey = country.survey(
    country.visits(samples[rng.below(samples.size)]) + copy strays.first_items(rng.below(3))
  )
  errors = errors_of(survey)
  (without, with_errors) = (report.tables(survey), report.tables(survey, errors))
  expect with_errors.lines().size == without.lines().size
  for at, line in without.lines() {
    is_total = at > survey.outcomes.size + 1
    longer = with_errors.lines()[at]
    expect if is_total { longer.starts_with("{line}  ") } else { longer == line }
  }

  before = about_results(survey)
  expect about_results(survey, errors).first_items(before.size) == before
}

test "a variance is within its bounds, and how close they are never changes the errors" (
  seed: u64,
) {
  var rng = random.new(seed)
  country = crowded_country(edit rng)
  samples = country.samples()
  survey = country.survey(country.visits(samples[rng.below(samples.size)]))
  errors = errors_of(survey)
  for bits in 0..40 by 3 {
    expect errors_of(survey, bits) == errors
    for total, bounds in variance_bounds(survey, bits) {
      exact = exact_variance(survey, total)
      expect exact.minus(bounds.lowest()).numerator.sign() >= 0
      expect bounds.highest().minus(exact).numerator.sign() >= 0
    }
  }
}

fn narrowed(take survey: Survey, stratum: Int) -> Survey {
  survey.choose_stratum("r{stratum}")
  survey
}

test "a stratum has the whole survey's rows and warnings, and the sums of its counted rows" (
  seed: u64,
) {
  var rng = random.new(seed)
  country = crowded_country(edit rng)
  samples = country.samples()
  (sample, whole) = (samples[rng.below(samples.size)], samples.sum(each => each.share))
  strays = country.stray_visits(edit rng)
  var visits = country.visits(sample) + copy strays.first_items(rng.below(6))
  for edit visit in visits { visit.extra_sheep = rng.below(2) }
  rng.shuffle(edit visits)

  survey = if each(true, false) {
    country.survey_given(sample, visits)
  } else {
    country.survey(visits)
  }

  printed = report.weights_csv(survey)
  all_rows = printed.lines()
  for stratum in country.strata() {
    sites = country.sites_in(stratum)
    var rows = "{all_rows[0]}\n", counted = List<Household>()
    for at, visit in visits {
      camps = country.households[visit.household].camps
      counts = survey.outcomes[at] is :counted(_) and (camps & sites) != 0
      if counts {
        counted.push(Household { camps, sheep: country.sheep(visit) })
      }

      if counts or has(sites, visit.site) { rows += "{all_rows[at + 1]}\n" }
    }

    province = narrowed(survey, stratum)
    expect report.weights_csv(province) == rows
    expect about_results(province) == about_results(survey)
    for at, total in totals(province) {
      var weighted = Ratio(0, 1)
      for household in counted {
        weight = Ratio(whole, share_reaching(samples, household.camps))
        weighted = weighted.plus(household.amount(at), weight)
      }

      expect total.sampled.to_int() == counted.sum(household => household.amount(at))
      expect total.estimate.reduced().exact_text() == weighted.exact()
      expect exact_variance(province, at).reduced() == variance_by_pairs(samples, counted, at)
    }
  }
}

test "averaged over every sample, a stratum's totals and variances are fair to all who camp there" (
  seed: u64,
) {
  var rng = random.new(seed)
  country = crowded_country(edit rng)
  samples = country.samples()
  whole = samples.sum(sample => sample.share)
  stratum = country.districts[rng.below(district_count)].stratum
  surveys = samples.map(sample => narrowed(country.survey(country.visits(sample)), stratum))
  campers = country.households.filter(household => {
    (household.camps & country.sites_in(stratum)) != 0
      and share_reaching(samples, household.camps) > 0
  })

  for total in 0..2 {
    var average = Fraction.whole(0)
    for at, survey in surveys {
      chance = ratio(samples[at].share, whole)
      average = average.plus(totals(survey)[total].estimate.times(chance)).reduced()
    }

    expect average == Fraction.whole(campers.sum(household => household.amount(total)))
  }

  check_average_variances(samples, surveys, campers)
}
