// The formula that says what a chance should be. None of this runs.
//
// Picture the sites being drawn beforehand in every district that the household uses, whether or
// not the district is then drawn. That changes nobody's chance, and it makes all samples equally
// likely, even if the districts differ in size. A chance is then one count divided by another.
// The samples that are counted here are those pictured ones. Real ones may not be equally likely.
part of chance

// The ways to choose `drawn` of `size` places. The last place is either chosen or not.
spec fn choices(size: Int, drawn: Int) -> Int {
  claim result >= 0
  claim if size >= 0 { (result > 0) == (0 <= drawn <= size) }

  if size <= 0 {
    return if drawn == 0 { 1 } else { 0 }
  }

  choices(size - 1, drawn - 1) + choices(size - 1, drawn)
}

spec fn site_samples(district: DistrictCamps) -> Int {
  choices(district.sites.size, district.sites.drawn)
}

// A sample of sites misses the household if it's chosen from the sites that aren't its camps.
spec fn site_misses(district: DistrictCamps) -> Int {
  choices(district.sites.size - district.camps, district.sites.drawn)
}

spec fn site_samples_in_all(used: [DistrictCamps]) -> Int {
  claim result > 0

  last = used.last() else return 1
  site_samples_in_all(used[..used.size - 1]) * site_samples(last)
}

// The samples that miss the household, when `drawn` districts are chosen from those that it uses
// and `unused` others. If a used district is chosen, its sites have to miss. If not, any will do.
spec fn district_misses(used: [DistrictCamps], unused: Int, drawn: Int) -> Int {
  claim result >= 0

  last = used.last() else return choices(unused, drawn)
  rest = used[..used.size - 1]
  site_misses(last) * district_misses(rest, unused, drawn - 1)
    + site_samples(last) * district_misses(rest, unused, drawn)
}

spec fn stratum_samples(stratum: StratumCamps) -> Int {
  choices(stratum.districts.size, stratum.districts.drawn) * site_samples_in_all(stratum.used)
}

spec fn stratum_misses(stratum: StratumCamps) -> Int {
  district_misses(stratum.used, stratum.districts.size - stratum.used.size, stratum.districts.drawn)
}

// The number of pictured samples.
pub spec fn all_samples(strata: [StratumCamps]) -> Int {
  claim result > 0

  last = strata.last() else return 1
  all_samples(strata[..strata.size - 1]) * stratum_samples(last)
}

// The number of them that include none of the household's camps.
pub spec fn missing_samples(strata: [StratumCamps]) -> Int {
  claim result >= 0

  last = strata.last() else return 1
  missing_samples(strata[..strata.size - 1]) * stratum_misses(last)
}

spec fn has_drawable_camp(district: DistrictCamps) -> Bool {
  district.camps > 0 and district.sites.drawn > 0
}

// Whether the household has a camp in a district and a stratum where something is drawn.
pub spec fn is_reachable(strata: [StratumCamps]) -> Bool {
  any stratum in strata {
    stratum.districts.drawn > 0 and any district in stratum.used { has_drawable_camp(district) }
  }
}
