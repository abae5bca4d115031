// Checks the chances, the totals and what's printed against the model.
import random
import ../errors { estimates_of }
import ../fraction { Fraction }
import ../helpers { sheets_of, warnings_of }
import ../report
import ../totals { totals }
import ./arithmetic { Ratio }
import ./countries { Country, Visit, share_reaching }

test "every sample is accepted, and each chance is that of reaching the household" (seed: u64) {
  var rng = random.new(seed)
  country = Country(edit rng)
  samples = country.samples()
  whole = samples.sum(sample => sample.share)
  for sample in samples {
    visits = country.visits(sample)
    for at, outcome in country.survey(visits).outcomes {
      household = visits[at].household
      if visits[..at].any(earlier => earlier.household == household) {
        expect outcome is :repeat(_)
        continue
      }

      :counted(weighting) = outcome else panic("a household that was reached isn't counted")
      reaching = share_reaching(samples, country.households[household].camps)
      expect weighting.chance.numerator.mul_int(whole)
        == weighting.chance.denominator.mul_int(reaching)
    }
  }
}

test "averaged over every sample, the totals are the true ones" (seed: u64) {
  var rng = random.new(seed)
  country = Country(edit rng)
  samples = country.samples()
  var households = Fraction.whole(0), sheep = Fraction.whole(0)
  for sample in samples {
    survey = country.survey(country.visits(sample))
    estimates = totals(survey)
    households =
      households.plus(estimates[0].weighted.times(Fraction.whole(sample.share))).reduced()
    sheep = sheep.plus(estimates[1].weighted.times(Fraction.whole(sample.share))).reduced()
  }

  whole = samples.sum(sample => sample.share)
  reachable = country.households.filter(household => share_reaching(samples, household.camps) > 0)
  expect households == Fraction.whole(whole * reachable.size)
  expect sheep == Fraction.whole(whole * reachable.sum(household => household.sheep))
}

test "what's printed has the model's weights, totals and warnings" (seed: u64) {
  var rng = random.new(seed)
  country = Country(edit rng)
  samples = country.samples()
  whole = samples.sum(sample => sample.share)

  // These are one sample's interviews and up to two strays.
  var visits = country.visits(samples[rng.below(samples.size)])
  strays = country.stray_visits(edit rng)
  visits.extend(strays.first_items(rng.below(3)))
  for edit visit in visits { visit.extra_sheep = rng.below(2) }
  rng.shuffle(edit visits)

  survey = country.survey(visits)
  printed = report.weights_csv(survey)
  rows = printed.lines()
  expect rows.size == 1 + visits.size

  unflagged = country.unflagged(samples, visits)
  var counted = List<Visit>(), households = Ratio(0, 1), sheep = Ratio(0, 1)
  var warnings = Map<Text, Int>()
  for at, visit in visits {
    (row, start) = (rows[at + 1], "h{visit.household},s{visit.site}")
    if not unflagged.has(visit) {
      expect row == "{start},flagged,,,,,{country.flag_reason(samples, visits, visit)}"
      warnings.increment("flagged and given no weight")
    } else if visits[..at].find_where(
      other => other.household == visit.household and unflagged.has(other)
    ) is some(first) {
      differs = visits[first].extra_sheep != visit.extra_sheep
      ending = if differs { " with different livestock" } else { "" }
      expect row == "{start},repeat,,,,,counted on line {first + 2}{ending}"
      if differs { warnings.increment("repeated with different livestock") }
    } else {
      reaching = share_reaching(samples, country.households[visit.household].camps)
      (chance, weight) = (Ratio(reaching, whole), Ratio(whole, reaching))
      numbers = "{chance.exact()},{weight.exact()},{chance.rounded(10)},{weight.rounded(6)}"
      unlisted = country.unlisted(visit.household).join("; ")
      note = if unlisted.is_empty() { "" } else { "unlisted camps add no chance: {unlisted}" }
      expect row == "{start},counted,{numbers},{note}"
      if not unlisted.is_empty() {
        warnings.increment("with a camp that isn't on the list of sites")
      }

      counted.push(visit)
      households = households.plus(1, weight)
      sheep = sheep.plus(country.sheep(visit), weight)
    }
  }

  expect report.totals_csv(estimates_of(survey)) == """
    total,sampled,weighted
    households,{counted.size},{households.rounded(2)}
    sheep,{counted.sum(visit => country.sheep(visit))},{sheep.rounded(2)}

    """
  expect warnings_of(sheets_of(country.files(visits)))
    == warnings.map((warning, count) => "{count.with_noun("interview", "interviews")} {warning}")
      + country.unvisited_warnings(visits)
      + country.missing_strata_warnings(samples, visits)
      + country.undrawn_warnings(samples)
}
