// A slow model, which lists every sample of a small country, one by one. It works out its answers
// with none of the program's code. Only the functions at the end, which feed the program, call it.
import random
import ../helpers { sheet_of, sheets_of }
import ../sheet { Sheet }
import ../survey { Sheets, Survey }

const stratum_count = 2
pub const district_count = 4
pub const household_count = 3

// A district has up to three sites, and site `s` is in district `s / 3`. Sets of sites and of
// districts are masks of bits.
pub const site_count = 3 * district_count

pub data ModelDistrict { stratum: Int, sites: Int, sites_drawn: Int }

pub data Household { camps: Int, sheep: Int }

pub data Country {
  districts_drawn: List<Int>,
  districts: List<ModelDistrict>,
  households: List<Household>,
}

// A sample's chance is in proportion to its `share`.
pub data Sample { sites: Int, share: Int }

// The household reports its sheep, and `extra_sheep` more.
pub data Visit { household: Int, site: Int, extra_sheep: Int = 0 }

pub fn has(mask: Int, bit: Int) -> Bool { (mask >> bit) % 2 == 1 }

pub fn members(mask: Int) -> List<Int> {
  List.filled_by(site_count, bit => bit).filter(bit => has(mask, bit))
}

pub fn subsets(mask: Int, size: Int) -> List<Int> {
  var found: List<Int> = [0]
  for bit in members(mask) { found += found.map(subset => subset | (1 << bit)) }
  found.filter(subset => members(subset).size == size)
}

// Returns how many of `size` places to draw, which is seldom none.
fn some_of(size: Int, edit rng: random.Rng) -> Int {
  if size == 0 or rng.below(8) == 0 { 0 } else { 1 + rng.below(size) }
}

pub fn Country.new(edit rng: random.Rng) -> Country {
  var country = Country { districts_drawn: [], districts: [], households: [] }
  for district in 0..district_count {
    size = some_of(3, edit rng)
    country.districts.push(ModelDistrict {
      stratum: if rng.below(4) == 0 { 1 } else { 0 },
      sites: ((1 << size) - 1) << (3 * district),
      sites_drawn: some_of(size, edit rng),
    })
  }

  for stratum in 0..stratum_count {
    size = country.districts.count(district => district.stratum == stratum)
    country.districts_drawn.push(some_of(size, edit rng))
  }

  // Some of these camps aren't on the list of sites.
  for _ in 0..household_count {
    camps = rng.below(1 << site_count) & rng.below(1 << site_count)
    country.households.push(Household { camps, sheep: rng.below(500) })
  }

  country
}

// Returns a country with many households of few camps, so that some have the same camps, some have
// as many in each district but at other sites, and some have no stratum in common.
pub fn crowded_country(edit rng: random.Rng) -> Country {
  var country = Country(edit rng)
  for _ in 0..rng.below(12) {
    var camps = 0
    for _ in 0..=rng.below(3) { camps |= 1 << rng.below(site_count) }
    country.households.push(Household { camps, sheep: rng.below(3) * rng.below(250) })
  }

  country
}

// Returns the strata that are in the plan.
pub fn Country.strata(self) -> List<Int> {
  Set.of(@districts.map(district => district.stratum)).keys()
}

pub fn Country.sites_in(self, stratum: Int) -> Int {
  @districts.filter(district => district.stratum == stratum).sum(district => district.sites)
}

fn Country.district_of(self, visit: Visit) -> ModelDistrict { @districts[visit.site / 3] }

pub fn Country.sheep(self, visit: Visit) -> Int {
  @households[visit.household].sheep + visit.extra_sheep
}

// The households are the first total, and the sheep are the second.
pub fn Household.amount(self, total: Int) -> Int {
  if total == 0 { 1 } else { @sheep }
}

pub fn Country.samples(self) -> List<Sample> {
  var all = List<Sample>()
  for drawn in 0..1 << district_count {
    var per_stratum = List.filled(stratum_count, 0)
    for district in members(drawn) { per_stratum[@districts[district].stratum] += 1 }
    if per_stratum != @districts_drawn { continue }

    // Each set of districts gets the same share, and its samples of sites split that evenly. A
    // district has 1, 2 or 3 of those, so a power of 6 leaves no remainder.
    var samples: List<Sample> = [Sample { sites: 0, share: 6.pow(district_count) }]
    for district in members(drawn) {
      options = subsets(@districts[district].sites, @districts[district].sites_drawn)
      samples = samples.flat_map(sample => options.map(sites => Sample {
        sites: sample.sites | sites,
        share: sample.share / options.size,
      }))
    }

    all.append(samples)
  }

  all
}

pub fn share_reaching(samples: [Sample], camps: Int) -> Int {
  samples.filter(sample => (sample.sites & camps) != 0).sum(sample => sample.share)
}

// Returns the interviews that a sample produces, which is one at each camp that it includes.
pub fn Country.visits(self, sample: Sample) -> List<Visit> {
  var visits = List<Visit>()
  for household, each in @households {
    for site in members(each.camps & sample.sites) { visits.push(Visit { household, site }) }
  }

  visits
}

// Returns interviews that are mostly at the household's camps, but take no notice of the plan.
pub fn Country.stray_visits(self, edit rng: random.Rng) -> List<Visit> {
  var visits = List<Visit>()
  for household, each in @households {
    for site in 0..site_count {
      if rng.below(if has(each.camps, site) { 2 } else { 20 }) == 0 {
        visits.push(Visit { household, site })
      }
    }
  }

  rng.shuffle(edit visits)
  visits
}

pub fn Country.could_produce(self, samples: [Sample], visits: [Visit]) -> Bool {
  samples.any(
    sample => visits.all(
      visit => has(sample.sites & @households[visit.household].camps, visit.site)
    )
  )
}

// Returns the interviews that should have no flag. This only asks which samples there are, and
// never compares a count with the plan, as the program does.
pub fn Country.unflagged(self, samples: [Sample], visits: [Visit]) -> List<Visit> {
  possible_alone = visits.filter(visit => @could_produce(samples, [visit]))
  possible_alone.filter(visit => {
    district = @district_of(visit)
    in_district = possible_alone.filter(other => has(district.sites, other.site))
    in_stratum = possible_alone.filter(other => @district_of(other).stratum == district.stratum)
    @could_produce(samples, in_district)
      and samples.any(
        sample => in_stratum.all(other => (sample.sites & @district_of(other).sites) != 0)
      )
  })
}

// Returns the first reason that applies to a flagged interview.
pub fn Country.flag_reason(self, samples: [Sample], visits: [Visit], visit: Visit) -> Text {
  district = @district_of(visit)
  (name, stratum) = ("d{visit.site / 3}", "r{district.stratum}")
  drawn = @districts_drawn[district.stratum]
  if not has(district.sites, visit.site) { return "the site isn't on the list of sites" }
  if not has(@households[visit.household].camps, visit.site) {
    return "the site isn't one of the household's camps"
  }

  if drawn == 0 { return "the plan draws no districts in {stratum}" }
  if district.sites_drawn == 0 { return "the plan draws no sites in {name}" }

  var visited = 0
  for other in visits {
    if @could_produce(samples, [other]) { visited |= 1 << other.site }
  }

  districts =
    @districts.count(other => other.stratum == district.stratum and (other.sites & visited) != 0)
  if districts > drawn {
    return "{districts} districts in {stratum} have interviews but the plan draws {drawn}"
  }

  sites = members(district.sites & visited).size
  "{sites} sites in {name} have interviews but the plan draws {district.sites_drawn}"
}

// Returns the camps that aren't on the list of sites.
pub fn Country.unlisted(self, household: Int) -> List<Text> {
  listed = @districts.sum(district => district.sites)
  members(@households[household].camps & ~listed).map(site => "s{site}")
}

pub fn Country.unvisited_warnings(self, visits: [Visit]) -> List<Text> {
  var names = List<Text>()
  for at, household in @households {
    if household.camps != 0 and visits.all(visit => visit.household != at) { names.push("h{at}") }
  }

  if names.is_empty() { return [] }
  count = names.size.with_noun("household", "households")
  ["{count} with camps but no interview: {names.join(", ")}"]
}

pub fn Country.missing_strata_warnings(self, samples: [Sample], visits: [Visit]) -> List<Text> {
  missing = @strata().filter(stratum => {
    sites = @sites_in(stratum)
    share_reaching(samples, sites) > 0 and visits.all(visit => not has(sites, visit.site))
  })

  if missing.is_empty() { return [] }
  ["strata with no interview: {missing.map(stratum => "r{stratum}").join(", ")}"]
}

pub fn Country.undrawn_warnings(self, samples: [Sample]) -> List<Text> {
  var places = @strata()
    .filter(stratum => @sites_in(stratum) != 0 and @districts_drawn[stratum] == 0)
    .map(stratum => "stratum r{stratum}")
  for at, district in @districts {
    is_missed = members(district.sites).any(site => share_reaching(samples, 1 << site) == 0)
    if is_missed and not places.has("stratum r{district.stratum}") { places.push("district d{at}") }
  }

  if places.is_empty() { return [] }
  ["the plan never draws some sites: {places.join(", ")}"]
}

// Returns the rows of the plan, the sites, the camps and the interviews.
pub fn Country.files(self, visits: [Visit]) -> [Text; 4] {
  var plan = "", sites = "", camps = ""
  for at, district in @districts {
    plan += "r{district.stratum},{@districts_drawn[district.stratum]},d{at},{district.sites_drawn} "
    for site in members(district.sites) { sites += "s{site},d{at} " }
  }

  for at, household in @households {
    for site in members(household.camps) { camps += "h{at},s{site} " }
  }

  interviews = visits.map(visit => "h{visit.household},s{visit.site},{@sheep(visit)}")
  [plan, sites, camps, interviews.join(" ")]
}

pub fn drawn_sheet(sites: Int) -> Sheet {
  sheet_of("drawn", "site", members(sites).map(site => "s{site}").join(" "))
}

pub fn survey_of(files: [Text; 4]) -> Survey { Survey.read(sheets_of(files)) }

pub fn Country.survey(self, visits: [Visit]) -> Survey { survey_of(@files(visits)) }

pub fn Country.survey_given(self, sample: Sample, visits: [Visit]) -> Survey {
  Survey.read(Sheets { ..sheets_of(@files(visits)), drawn: drawn_sheet(sample.sites) })
}
