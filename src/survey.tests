// Checks the rules against the model in model/.
import random
import ./drawn { Drawn }
import ./errors { errors_of }
import ./fraction { Fraction, ratio }
import ./helpers { sheet_of, sheets_of }
import ./joint { Spread, joint_chance }
import ./report
import ./totals { totals }
import ./variance { exact_variance, variance_bounds }
import ./warnings { about_results }
import ./model/arithmetic { Ratio }
import ./model/countries {
  Country, Household, ModelDistrict, Sample, Visit, crowded_country, district_count, drawn_sheet,
  has, household_count, members, share_reaching, site_count, subsets, survey_of, warnings_of,
}

test "every sample is accepted, and each chance is the share that reach the household" (seed: u64) {
  var rng = random.new(seed)
  country = Country(edit rng)
  samples = country.samples()
  whole = samples.sum(sample => sample.share)
  for sample in samples {
    visits = country.visits(sample)
    for at, outcome in country.survey(visits).outcomes {
      household = visits[at].household
      if visits[..at].any(earlier => earlier.household == household) {
        expect outcome is :repeat(_)
        continue
      }

      :counted(weighting) = outcome else panic("a household that was reached isn't counted")
      reaching = share_reaching(samples, country.households[household].camps)
      expect weighting.chance.numerator.mul_int(whole)
        == weighting.chance.denominator.mul_int(reaching)
    }
  }
}

test "averaged over every sample, the totals are the true ones" (seed: u64) {
  var rng = random.new(seed)
  country = Country(edit rng)
  samples = country.samples()
  var households = Fraction.whole(0), sheep = Fraction.whole(0)
  for sample in samples {
    survey = country.survey(country.visits(sample))
    estimates = totals(survey)
    households =
      households.plus(estimates[0].estimate.times(Fraction.whole(sample.share))).reduced()
    sheep = sheep.plus(estimates[1].estimate.times(Fraction.whole(sample.share))).reduced()
  }

  whole = samples.sum(sample => sample.share)
  reachable = country.households.filter(household => share_reaching(samples, household.camps) > 0)
  expect households == Fraction.whole(whole * reachable.size)
  expect sheep == Fraction.whole(whole * reachable.sum(household => household.sheep))
}

fn Country.check_flags(self, samples: [Sample], visits: [Visit]) {
  var accepted = List<Visit>()
  whole = samples.sum(sample => sample.share)
  for at, outcome in @survey(visits).outcomes {
    if outcome is :flagged(_) { continue }
    household = visits[at].household
    expect (outcome is :repeat(_)) == accepted.any(earlier => earlier.household == household)
    accepted.push(visits[at])

    // A camp adds to the chance even if it's in a district whose interviews are flagged.
    if outcome is :counted(weighting) {
      reaching = share_reaching(samples, @households[household].camps)
      expect weighting.weight.numerator.mul_int(reaching)
        == weighting.weight.denominator.mul_int(whole)
    }
  }

  expect accepted == @unflagged(samples, visits)
  expect @could_produce(samples, accepted)
  possible_alone = visits.filter(visit => @could_produce(samples, [visit]))
  if @could_produce(samples, possible_alone) { expect accepted == possible_alone }
}

test "strays flag just their own district or stratum, and the rest keep their weights" (seed: u64) {
  var rng = random.new(seed)
  country = Country(edit rng)
  country.check_flags(country.samples(), country.stray_visits(edit rng))
}

// A drawn country seldom breaks the plan in one place while it has sound interviews in another.
test "the same holds for every set of sites that could be visited in one country" {
  country = Country {
    districts_drawn: [2, 1],
    districts: [
      ModelDistrict { stratum: 0, sites: 0b111, sites_drawn: 2 },
      ModelDistrict { stratum: 0, sites: 0b011 << 3, sites_drawn: 1 },
      ModelDistrict { stratum: 0, sites: 0b001 << 6, sites_drawn: 1 },
      ModelDistrict { stratum: 1, sites: 0b011 << 9, sites_drawn: 1 },
    ],
    households: List.filled_by(site_count, site => Household { camps: 1 << site, sheep: site }),
  }

  samples = country.samples()
  listed = country.districts.sum(district => district.sites)
  for size in 0..=site_count {
    for visited in subsets(listed, size) {
      country.check_flags(samples, members(visited).map(site => Visit { household: site, site }))
    }
  }
}

test "a stratum that any sample reaches never lacks all of its interviews unnoticed" (seed: u64) {
  var rng = random.new(seed)
  country = Country(edit rng)
  samples = country.samples()
  sample = samples[rng.below(samples.size)]
  var all = country.visits(sample) + country.stray_visits(edit rng)
  rng.shuffle(edit all)
  for kept in 0..=all.size {
    visits = all[..kept]
    for survey in [country.survey(visits), country.survey_given(sample, visits)] {
      expect about_results(survey).filter(warning => warning.starts_with("strata"))
        == country.missing_strata_warnings(samples, visits)
    }
  }
}

test "a site that's in no sample never goes unnoticed, whoever is interviewed" (seed: u64) {
  var rng = random.new(seed)
  country = Country(edit rng)
  warnings = about_results(country.survey(country.stray_visits(edit rng)))
  expect warnings.filter(warning => warning.starts_with("the plan"))
    == country.undrawn_warnings(country.samples())
}

test "what's printed has the model's weights, totals and warnings" (seed: u64) {
  var rng = random.new(seed)
  country = Country(edit rng)
  samples = country.samples()
  whole = samples.sum(sample => sample.share)

  // These are one sample's interviews and up to two strays.
  var visits = country.visits(samples[rng.below(samples.size)])
  strays = country.stray_visits(edit rng)
  visits.extend(strays.first_items(rng.below(3)))
  for edit visit in visits { visit.extra_sheep = rng.below(2) }
  rng.shuffle(edit visits)

  survey = country.survey(visits)
  printed = report.weights_csv(survey)
  rows = printed.lines()
  expect rows.size == 1 + visits.size

  unflagged = country.unflagged(samples, visits)
  var counted = List<Visit>(), households = Ratio(0, 1), sheep = Ratio(0, 1)
  var warnings = Map<Text, Int>()
  for at, visit in visits {
    (row, start) = (rows[at + 1], "h{visit.household},s{visit.site}")
    if not unflagged.has(visit) {
      expect row == "{start},flagged,,,,,{country.flag_reason(samples, visits, visit)}"
      warnings.increment("flagged and given no weight")
    } else if visits[..at].find_where(
      other => other.household == visit.household and unflagged.has(other)
    ) is some(first) {
      differs = visits[first].extra_sheep != visit.extra_sheep
      ending = if differs { " with different livestock" } else { "" }
      expect row == "{start},repeat,,,,,counted on line {first + 2}{ending}"
      if differs { warnings.increment("repeated with different livestock") }
    } else {
      reaching = share_reaching(samples, country.households[visit.household].camps)
      (chance, weight) = (Ratio(reaching, whole), Ratio(whole, reaching))
      numbers = "{chance.exact()},{weight.exact()},{chance.rounded(10)},{weight.rounded(6)}"
      unlisted = country.unlisted(visit.household).join("; ")
      note = if unlisted.is_empty() { "" } else { "unlisted camps add no chance: {unlisted}" }
      expect row == "{start},counted,{numbers},{note}"
      if not unlisted.is_empty() {
        warnings.increment("with a camp that isn't on the list of sites")
      }

      counted.push(visit)
      households = households.plus(1, weight)
      sheep = sheep.plus(country.sheep(visit), weight)
    }
  }

  expect report.totals_csv(survey) == """
    total,sampled,weighted
    households,{counted.size},{households.rounded(2)}
    sheep,{counted.sum(visit => country.sheep(visit))},{sheep.rounded(2)}

    """
  expect warnings_of(sheets_of(country.files(visits)))
    == warnings.map((warning, count) => "{count.with_noun("interview", "interviews")} {warning}")
      + country.unvisited_warnings(visits)
      + country.missing_strata_warnings(samples, visits)
      + country.undrawn_warnings(samples)
}

// Returns the files of a survey that has nothing amiss, except that it may miss whole places.
fn sound_files(edit rng: random.Rng) -> [Text; 4] {
  var country = Country(edit rng)
  samples = country.samples()
  sample = samples[rng.below(samples.size)]
  listed = country.districts.sum(district => district.sites)
  for edit household in country.households {
    household.camps &= if (household.camps & sample.sites) == 0 { 0 } else { listed }
  }

  country.files(country.visits(sample))
}

// Leaves out the warnings that those files may have already, since they don't point to a mistake.
fn warns_of_mistake(files: [Text; 4]) -> Bool {
  warnings_of(sheets_of(files)).any(warning => {
    not warning.starts_with("strata with no interview")
      and not warning.starts_with("the plan never draws")
  })
}

// The plan is left out, since a misspelled stratum makes another plan that may be just as valid.
test "a misspelled name never changes the results unnoticed" (seed: u64) {
  var rng = random.new(seed)
  files = sound_files(edit rng)
  sound = survey_of(files)
  expect not warns_of_mistake(files)

  for file in 1..files.size {
    for at, byte in files[file].bytes {
      if not byte.is_letter() { continue }
      var misspelled = copy files
      misspelled[file].insert(at, "x")
      survey = survey_of(misspelled) catch _ { continue }  // A refusal is noticed.
      expect warns_of_mistake(misspelled) or report.tables(survey) == report.tables(sound)
    }
  }
}

test "names in another case never change the results unnoticed, in any of the files" (seed: u64) {
  var rng = random.new(seed)
  files = sound_files(edit rng)
  sound = report.tables(survey_of(files))

  // One kind of name is retyped, here and there, in all of the files at once.
  letter = "rdsh"[each(0..4)]
  for _ in 0..10 {
    var retyped = copy files
    for edit file in retyped {
      letters = file.bytes.map(byte => {
        if byte == letter and rng.below(2) == 0 { byte.upper_ascii() } else { byte }
      })

      file = letters.utf8_lossy()
    }

    survey = survey_of(retyped) catch _ { continue }  // A refusal is noticed.
    expect warns_of_mistake(retyped) or report.tables(survey).lower_ascii() == sound
  }
}

// The spellings in a row differ only in case.
const spellings: List<List<Text>> = [["ab", "Ab", "AB"], ["өд", "Өд", "өД"], ["abc", "ABC", "aBc"]]

data Name { row: Int, column: Int } where 0 <= row < 3 and 0 <= column < 3

fn Name.text(self) -> Text { spellings[@row][@column] }

fn clashes_among(kind: Str, names: [Name]) -> List<Text> {
  Set.of(names.map(name => name.row)).keys().filter_map(row => {
    used = Set.of(names.filter(name => name.row == row).map(name => name.text())).keys()
    if used.size > 1 { "{kind} {used.join(" and ")}" } else { none }
  })
}

test "just the names of one kind that are equal in lower case are pointed out" (seed: u64) {
  var rng = random.new(seed)
  var pool = List.filled_by(9, at => Name { row: at / 3, column: at % 3 })
  [campers, interviewed, sites, districts, strata] = List.filled_by(5, _ => {
    rng.shuffle(edit pool)
    copy pool[..1 + rng.below(3)]
  }) else panic("there are five lists")

  // Strata take turns, and there may be too few districts for all of them.
  plan = List.filled_by(
    districts.size,
    at => "{strata[at % strata.size].text()},0,{districts[at].text()},0",
  )
  survey = survey_of([
    plan.join(" "),
    sites.map(site => "{site.text()},{districts[0].text()}").join(" "),
    campers.map(household => "{household.text()},ab").join(" "),
    interviewed.map(household => "{household.text()},AB,0").join(" "),
  ])

  clashes = clashes_among("households", campers + interviewed)
    + clashes_among("sites", sites)
    + clashes_among("districts", districts)
    + clashes_among("strata", strata.first_items(districts.size))
  expect about_results(survey).first_where(warning => warning.contains("case"))
    == if clashes.is_empty() { none } else { "names differ only in case: {clashes.join(", ")}" }
}

test "a set of sites is accepted as drawn just if it's one of the samples" (seed: u64) {
  var rng = random.new(seed)
  country = Country(edit rng)
  (samples, frame) = (country.samples(), country.survey([]).frame)
  listed = country.districts.sum(district => district.sites)
  for size in 0..=members(listed).size {
    for sites in subsets(listed, size) {
      is_accepted = {
        _ = Drawn.read(drawn_sheet(sites), frame)
        true
      } catch _ {
        false
      }

      expect is_accepted == samples.any(sample => sample.sites == sites)
    }
  }
}

test "given the drawn sites, the totals are those of the same survey without its strays" (
  seed: u64,
) {
  var rng = random.new(seed)
  country = Country(edit rng)
  samples = country.samples()
  sample = samples[rng.below(samples.size)]
  var visits = country.visits(sample) + country.stray_visits(edit rng)
  for edit visit in visits { visit.extra_sheep = rng.below(2) }
  rng.shuffle(edit visits)

  survey = country.survey_given(sample, visits)
  var sound = List<Visit>()
  for at, visit in visits {
    reason = if survey.outcomes[at] is :flagged(flag) { flag.reason() } else { "" }
    if country.could_produce([sample], [visit]) {
      expect reason == ""
      sound.push(visit)
    } else if country.could_produce(samples, [visit]) {
      expect reason == "the site wasn't drawn"
    } else {
      expect reason == country.flag_reason(samples, visits, visit)
    }
  }

  expect report.totals_csv(survey) == report.totals_csv(country.survey(sound))
}

test "giving the drawn sites never changes a chance or a weight" (seed: u64) {
  var rng = random.new(seed)
  country = Country(edit rng)
  for sample in country.samples() {
    visits = country.visits(sample)
    expect report.tables(country.survey_given(sample, visits))
      == report.tables(country.survey(visits))
  }
}

fn share_reaching_both(samples: [Sample], a: Household, b: Household) -> Int {
  share_reaching(samples.filter(sample => (sample.sites & a.camps) != 0), b.camps)
}

test "a joint chance is the share of the samples that reach both households" (seed: u64) {
  var rng = random.new(seed)
  country = Country(edit rng)
  (samples, survey) = (country.samples(), country.survey([]))
  whole = samples.sum(sample => sample.share)
  spreads =
    List.filled_by(household_count, at => Spread(survey.camps.by_stratum("h{at}", survey.frame)))
  for first, a in country.households {
    for second, b in country.households {
      shared = members(a.camps & b.camps).filter_map(site => survey.frame.district_name("s{site}"))
      joint = joint_chance(spreads[first], spreads[second], shared)
      expect joint.numerator.mul_int(whole)
        == joint.denominator.mul_int(share_reaching_both(samples, a, b))
    }
  }
}

// Adds up the variance one ordered pair at a time, with chances that come from the samples.
fn variance_by_pairs(samples: [Sample], counted: [Household], total: Int) -> Fraction {
  whole = samples.sum(sample => sample.share)
  var variance = Fraction.whole(0)
  for a in counted {
    for b in counted {
      weights =
        ratio(whole * whole, share_reaching(samples, a.camps) * share_reaching(samples, b.camps))
      factor = weights.plus(ratio(-whole, share_reaching_both(samples, a, b)))
      amounts = Fraction.whole(a.amount(total) * b.amount(total))
      variance = variance.plus(factor.times(amounts)).reduced()
    }
  }

  variance
}

test "a variance is the sum over each pair of counted households, and no others" (seed: u64) {
  var rng = random.new(seed)
  country = crowded_country(edit rng)
  samples = country.samples()
  sample = samples[rng.below(samples.size)]

  // A stray or a repeat reports other sheep than the interview that counts.
  var visits = country.visits(sample)
  rng.shuffle(edit visits)
  extras = country.stray_visits(edit rng).map(visit => Visit { ..visit, extra_sheep: 1 })
  survey = country.survey_given(sample, visits + extras)
  counted = country.households.filter(household => (household.camps & sample.sites) != 0)
  for total in 0..2 {
    expect exact_variance(survey, total).reduced() == variance_by_pairs(samples, counted, total)
  }
}

// Whether there are two sites that can each be drawn, but never together.
fn keeps_sites_apart(samples: [Sample]) -> Bool {
  drawable =
    members((1 << site_count) - 1).filter(site => samples.any(sample => has(sample.sites, site)))
  drawable.any(
    a => drawable.any(
      b => samples.all(sample => not (has(sample.sites, a) and has(sample.sites, b)))
    )
  )
}

// Each sample has a survey, whose totals are about the `reachable` households.
fn check_average_variances(samples: [Sample], surveys: [Survey], reachable: [Household]) {
  whole = samples.sum(sample => sample.share)
  for total in 0..2 {
    truth = Fraction.whole(reachable.sum(household => household.amount(total)))
    var excess = Fraction.whole(0)
    for at, survey in surveys {
      error = totals(survey)[total].estimate.minus(truth)
      difference = exact_variance(survey, total).minus(error.times(error))
      excess = excess.plus(difference.times(ratio(samples[at].share, whole))).reduced()
    }

    // The true variance takes off the amounts' product for each pair that no sample can show.
    unseen = reachable.sum(a => {
      reachable
        .filter(b => share_reaching_both(samples, a, b) == 0)
        .sum(b => a.amount(total) * b.amount(total))
    })

    expect excess == Fraction.whole(unseen)
    expect unseen == 0 or keeps_sites_apart(samples)
  }
}

test "averaged over every sample, a variance is the true one, or more if sites are kept apart" (
  seed: u64,
) {
  var rng = random.new(seed)
  country = crowded_country(edit rng)
  samples = country.samples()
  surveys = samples.map(sample => country.survey(country.visits(sample)))
  reachable = country.households.filter(household => share_reaching(samples, household.camps) > 0)
  check_average_variances(samples, surveys, reachable)
}

test "errors may be too high just if the plan keeps sites apart, whoever is interviewed" (
  seed: u64,
) {
  var rng = random.new(seed)
  country = Country(edit rng)
  survey = country.survey(country.stray_visits(edit rng))
  warnings = about_results(survey, errors_of(survey))
  expect warnings.any(warning => warning.starts_with("errors may be too high"))
    == keeps_sites_apart(country.samples())
}

test "asking for errors never changes a chance, a weight, a flag or a total" (seed: u64) {
  var rng = random.new(seed)
  country = crowded_country(edit rng)
  samples = country.samples()
  strays = country.stray_visits(edit rng)
  survey = country.survey(
    country.visits(samples[rng.below(samples.size)]) + copy strays.first_items(rng.below(3))
  )
  errors = errors_of(survey)
  (without, with_errors) = (report.tables(survey), report.tables(survey, errors))
  expect with_errors.lines().size == without.lines().size
  for at, line in without.lines() {
    is_total = at > survey.outcomes.size + 1
    longer = with_errors.lines()[at]
    expect if is_total { longer.starts_with("{line}  ") } else { longer == line }
  }

  before = about_results(survey)
  expect about_results(survey, errors).first_items(before.size) == before
}

test "a variance is within its bounds, and how close they are never changes the errors" (
  seed: u64,
) {
  var rng = random.new(seed)
  country = crowded_country(edit rng)
  samples = country.samples()
  survey = country.survey(country.visits(samples[rng.below(samples.size)]))
  errors = errors_of(survey)
  for bits in 0..40 by 3 {
    expect errors_of(survey, bits) == errors
    for total, bounds in variance_bounds(survey, bits) {
      exact = exact_variance(survey, total)
      expect exact.minus(bounds.lowest()).numerator.sign() >= 0
      expect bounds.highest().minus(exact).numerator.sign() >= 0
    }
  }
}

fn narrowed(take survey: Survey, stratum: Int) -> Survey {
  survey.choose_stratum("r{stratum}")
  survey
}

test "a stratum has the whole survey's rows and warnings, and the sums of its counted rows" (
  seed: u64,
) {
  var rng = random.new(seed)
  country = crowded_country(edit rng)
  samples = country.samples()
  (sample, whole) = (samples[rng.below(samples.size)], samples.sum(each => each.share))
  strays = country.stray_visits(edit rng)
  var visits = country.visits(sample) + copy strays.first_items(rng.below(6))
  for edit visit in visits { visit.extra_sheep = rng.below(2) }
  rng.shuffle(edit visits)

  survey = if each(true, false) {
    country.survey_given(sample, visits)
  } else {
    country.survey(visits)
  }

  printed = report.weights_csv(survey)
  all_rows = printed.lines()
  for stratum in country.strata() {
    sites = country.sites_in(stratum)
    var rows = "{all_rows[0]}\n", counted = List<Household>()
    for at, visit in visits {
      camps = country.households[visit.household].camps
      counts = survey.outcomes[at] is :counted(_) and (camps & sites) != 0
      if counts {
        counted.push(Household { camps, sheep: country.sheep(visit) })
      }

      if counts or has(sites, visit.site) { rows += "{all_rows[at + 1]}\n" }
    }

    province = narrowed(survey, stratum)
    expect report.weights_csv(province) == rows
    expect about_results(province) == about_results(survey)
    for at, total in totals(province) {
      var weighted = Ratio(0, 1)
      for household in counted {
        weight = Ratio(whole, share_reaching(samples, household.camps))
        weighted = weighted.plus(household.amount(at), weight)
      }

      expect total.sampled.to_int() == counted.sum(household => household.amount(at))
      expect total.estimate.reduced().exact_text() == weighted.exact()
      expect exact_variance(province, at).reduced() == variance_by_pairs(samples, counted, at)
    }
  }
}

test "averaged over every sample, a stratum's totals and variances are fair to all who camp there" (
  seed: u64,
) {
  var rng = random.new(seed)
  country = crowded_country(edit rng)
  samples = country.samples()
  whole = samples.sum(sample => sample.share)
  stratum = country.districts[rng.below(district_count)].stratum
  surveys = samples.map(sample => narrowed(country.survey(country.visits(sample)), stratum))
  campers = country.households.filter(household => {
    (household.camps & country.sites_in(stratum)) != 0
      and share_reaching(samples, household.camps) > 0
  })

  for total in 0..2 {
    var average = Fraction.whole(0)
    for at, survey in surveys {
      chance = ratio(samples[at].share, whole)
      average = average.plus(totals(survey)[total].estimate.times(chance)).reduced()
    }

    expect average == Fraction.whole(campers.sum(household => household.amount(total)))
  }

  check_average_variances(samples, surveys, campers)
}

test "a camp in another column gets a warning just if it's lost, and changes no result" (
  seed: u64,
) {
  var rng = random.new(seed)
  country = Country(edit rng)
  [plan, sites, _, interviews] = country.files(country.stray_visits(edit rng))
  listed = country.districts.sum(district => district.sites)
  var own_rows = country.visits(Sample { sites: (1 << site_count) - 1, share: 0 })
  rng.shuffle(edit own_rows)

  // Each row gets three more cells, of which some are sites, listed or not.
  var rows: List<List<Text>> = [["household", "site", "site_2", "", ""]], losers = List<Text>()
  for own in own_rows {
    var row: List<Text> = ["h{own.household}", "s{own.site}"]
    for _ in 0..3 {
      (site, is_blank) = (rng.below(site_count), rng.below(4) > 0)
      row.push(if is_blank { "" } else { "s{site}" })
      if not is_blank and has(listed & ~country.households[own.household].camps, site) {
        losers.push_unique(row[0])
      }
    }

    rows.push(row)
  }

  var order = List.filled_by(5, at => at)
  rng.shuffle(edit order)
  lines = rows.map(row => order.map(column => row[column]).join(","))
  two_columns = rows[1..].map(row => row[..2].join(",")).join(" ")
  narrow = sheets_of([plan, sites, two_columns, interviews])
  wide = Sheets { ..narrow, camps: sheet_of("camps", lines[0], lines[1..].join(" ")) }
  (survey, plain) = (Survey.read(wide), Survey.read(narrow))
  expect report.tables(survey, errors_of(survey)) == report.tables(plain, errors_of(plain))

  var warnings = warnings_of(narrow)
  if not losers.is_empty() {
    warnings.insert(0, "camps need a row each, but other columns have sites: {losers.join(", ")}")
  }

  expect warnings_of(wide) == warnings
}
