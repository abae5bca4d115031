// The sites where each household could have been reached.
import ./chance { DistrictCamps, StratumCamps }
import ./frame { District, Frame }
import ./sheet { Sheet }

pub type Camps { by_household: Map<Text, Set<Text>> }

// A camp may be listed more than once for a household, as when two interviews both report it.
pub fn Camps.read(camps: Sheet) -> Camps {
  (household, site) = (camps.column("household"), camps.column("site"))
  var by_household = Map<Text, Set<Text>>()
  for row in camps.rows {
    _ = by_household.get_or_insert(camps.name(row, household), Set()).add(camps.name(row, site))
  }

  Camps { by_household }
}

pub fn Camps.has(self, household: Str, site: Str) -> Bool {
  @by_household.get(household) is some(sites) and sites.has(site)
}

fn Camps.of(self, household: Str) -> List<Text> {
  if @by_household.get(household) is some(sites) { sites.keys() } else { [] }
}

// Returns the household's camps that aren't on the list of sites, and so can't be drawn.
pub fn Camps.unlisted(self, household: Str, frame: Frame) -> List<Text> {
  @of(household).filter(site => frame.district_of(site) is none)
}

// Counts the household's listed camps in each district, which is all that its chance depends on.
pub fn Camps.by_stratum(self, household: Str, frame: Frame) -> List<StratumCamps> {
  var counts = Map<District, Size>()
  for site in @of(household) {
    if frame.district_of(site) is some(district) { counts.get_or_insert(district, 0) += 1 }
  }

  var strata = Map<Text, StratumCamps>()
  for district, camps in counts {
    empty = StratumCamps { districts: district.stratum.districts, used: [] }
    edit stratum = strata.get_or_insert(district.stratum.name, empty)
    stratum.used.push(DistrictCamps { sites: district.sites, camps })
  }

  strata.values()
}
