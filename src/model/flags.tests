// Checks the flags against the model, with and without the drawn sites.
import random
import ../drawn { Drawn }
import ../errors { estimates_of }
import ../helpers { tables_of }
import ../report
import ./countries {
  Country, Household, ModelDistrict, Sample, Visit, drawn_sheet, members, share_reaching,
  site_count, subsets,
}

fn Country.check_flags(self, samples: [Sample], visits: [Visit]) {
  var accepted = List<Visit>()
  whole = samples.sum(sample => sample.share)
  for at, outcome in @survey(visits).outcomes {
    if outcome is :flagged(_) { continue }
    household = visits[at].household
    expect (outcome is :repeat(_)) == accepted.any(earlier => earlier.household == household)
    accepted.push(visits[at])

    // A camp adds to the chance even if it's in a district whose interviews are flagged.
    if outcome is :counted(weighting) {
      reaching = share_reaching(samples, @households[household].camps)
      expect weighting.weight.numerator.mul_int(reaching)
        == weighting.weight.denominator.mul_int(whole)
    }
  }

  expect accepted == @unflagged(samples, visits)
  expect @could_produce(samples, accepted)
  possible_alone = visits.filter(visit => @could_produce(samples, [visit]))
  if @could_produce(samples, possible_alone) { expect accepted == possible_alone }
}

test "strays flag just their own district or stratum, and the rest keep their weights" (seed: u64) {
  var rng = random.new(seed)
  country = Country(edit rng)
  country.check_flags(country.samples(), country.stray_visits(edit rng))
}

// A drawn country seldom breaks the plan in one place while it has sound interviews in another.
test "the same holds for every set of sites that could be visited in one country" {
  country = Country {
    districts_drawn: [2, 1],
    districts: [
      ModelDistrict { stratum: 0, sites: 0b111, sites_drawn: 2 },
      ModelDistrict { stratum: 0, sites: 0b011 << 3, sites_drawn: 1 },
      ModelDistrict { stratum: 0, sites: 0b001 << 6, sites_drawn: 1 },
      ModelDistrict { stratum: 1, sites: 0b011 << 9, sites_drawn: 1 },
    ],
    households: List.filled_by(site_count, site => Household { camps: 1 << site, sheep: site }),
  }

  samples = country.samples()
  listed = country.districts.sum(district => district.sites)
  for size in 0..=site_count {
    for visited in subsets(listed, size) {
      country.check_flags(samples, members(visited).map(site => Visit { household: site, site }))
    }
  }
}

test "a set of sites is accepted as drawn just if it's one of the samples" (seed: u64) {
  var rng = random.new(seed)
  country = Country(edit rng)
  (samples, frame) = (country.samples(), country.survey([]).frame)
  listed = country.districts.sum(district => district.sites)
  for size in 0..=members(listed).size {
    for sites in subsets(listed, size) {
      is_accepted = {
        _ = Drawn.read(drawn_sheet(sites), frame)
        true
      } catch _ {
        false
      }

      expect is_accepted == samples.any(sample => sample.sites == sites)
    }
  }
}

test "given the drawn sites, the totals are those of the same survey without its strays" (
  seed: u64,
) {
  var rng = random.new(seed)
  country = Country(edit rng)
  samples = country.samples()
  sample = samples[rng.below(samples.size)]
  var visits = country.visits(sample) + country.stray_visits(edit rng)
  for edit visit in visits { visit.extra_sheep = rng.below(2) }
  rng.shuffle(edit visits)

  survey = country.survey_given(sample, visits)
  var sound = List<Visit>()
  for at, visit in visits {
    reason = if survey.outcomes[at] is :flagged(flag) { flag.reason() } else { "" }
    if country.could_produce([sample], [visit]) {
      expect reason == ""
      sound.push(visit)
    } else if country.could_produce(samples, [visit]) {
      expect reason == "the site wasn't drawn"
    } else {
      expect reason == country.flag_reason(samples, visits, visit)
    }
  }

  expect report.totals_csv(estimates_of(survey))
    == report.totals_csv(estimates_of(country.survey(sound)))
}

test "giving the drawn sites never changes a chance or a weight" (seed: u64) {
  var rng = random.new(seed)
  country = Country(edit rng)
  for sample in country.samples() {
    visits = country.visits(sample)
    expect tables_of(country.survey_given(sample, visits)) == tables_of(country.survey(visits))
  }
}
