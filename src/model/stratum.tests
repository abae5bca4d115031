// Checks one stratum's results against the model.
import random
import ../fraction { Fraction, ratio }
import ../report
import ../survey { Survey }
import ../totals { totals }
import ../variance { exact_variance }
import ../warnings { about_results }
import ./arithmetic { Ratio }
import ./countries { Household, crowded_country, district_count, has, share_reaching }
import ./variances { check_average_variances, variance_by_pairs }

fn narrowed(take survey: Survey, stratum: Int) -> Survey {
  survey.choose_stratum("r{stratum}")
  survey
}

test "a stratum has the whole survey's rows and warnings, and the sums of its counted rows" (
  seed: u64,
) {
  var rng = random.new(seed)
  country = crowded_country(edit rng)
  samples = country.samples()
  (sample, whole) = (samples[rng.below(samples.size)], samples.sum(each => each.share))
  strays = country.stray_visits(edit rng)
  var visits = country.visits(sample) + copy strays.first_items(rng.below(6))
  for edit visit in visits { visit.extra_sheep = rng.below(2) }
  rng.shuffle(edit visits)

  survey = if each(true, false) {
    country.survey_given(sample, visits)
  } else {
    country.survey(visits)
  }

  printed = report.weights_csv(survey)
  all_rows = printed.lines()
  for stratum in country.strata() {
    sites = country.sites_in(stratum)
    var rows = "{all_rows[0]}\n", counted = List<Household>()
    for at, visit in visits {
      camps = country.households[visit.household].camps
      counts = survey.outcomes[at] is :counted(_) and (camps & sites) != 0
      if counts {
        counted.push(Household { camps, sheep: country.sheep(visit) })
      }

      if counts or has(sites, visit.site) { rows += "{all_rows[at + 1]}\n" }
    }

    province = narrowed(survey, stratum)
    expect report.weights_csv(province) == rows
    expect about_results(province) == about_results(survey)
    for at, total in totals(province) {
      var weighted = Ratio(0, 1)
      for household in counted {
        weight = Ratio(whole, share_reaching(samples, household.camps))
        weighted = weighted.plus(household.amount(at), weight)
      }

      expect total.sampled.to_int() == counted.sum(household => household.amount(at))
      expect total.weighted.reduced().exact_text() == weighted.exact()
      expect exact_variance(province, total).reduced() == variance_by_pairs(samples, counted, at)
    }
  }
}

test "averaged over every sample, a stratum's totals and variances are fair to all who camp there" (
  seed: u64,
) {
  var rng = random.new(seed)
  country = crowded_country(edit rng)
  samples = country.samples()
  whole = samples.sum(sample => sample.share)
  stratum = country.districts[rng.below(district_count)].stratum
  surveys = samples.map(sample => narrowed(country.survey(country.visits(sample)), stratum))
  campers = country.households.filter(household => {
    (household.camps & country.sites_in(stratum)) != 0
      and share_reaching(samples, household.camps) > 0
  })

  for total in 0..2 {
    var average = Fraction.whole(0)
    for at, survey in surveys {
      chance = ratio(samples[at].share, whole)
      average = average.plus(totals(survey)[total].weighted.times(chance)).reduced()
    }

    expect average == Fraction.whole(campers.sum(household => household.amount(total)))
  }

  check_average_variances(samples, surveys, campers)
}
