// The sites where each household could have been reached.
part proofs/camps

import ./chance { DistrictCamps, StratumCamps, is_reachable }
import ./counting { count_each }
import ./frame { Frame }
import ./sheet { Row, Sheet }

pub const camp_headings: [Text; 2] = ["household", "site"]

pub type Camps { by_household: Map<Text, Set<Text>> }

// A camp may be listed more than once for a household, as when two interviews both report it.
pub fn Camps.read(camps: Sheet) -> Camps {
  claim if succeeds { result.matches(camps) }

  [household, site] = camps.columns(camp_headings)
  var by_household = Map<Text, Set<Text>>()
  for at, row in camps.rows {
    invariant every name: Text {
      every camp: Text {
        (by_household.get(name) is some(sites) and sites.has(camp))
          == any done in camps.rows[..at] { lists(camps, done, name, camp) }
      }
    }

    _ = by_household.get_or_insert(camps.name(row, household), Set()).add(camps.name(row, site))
  }

  Camps { by_household }
}

// Whether each household has the camps that its rows list, and no others.
pub spec fn Camps.matches(self, camps: Sheet) -> Bool {
  every name: Text {
    every camp: Text {
      @has(name, camp) == any row in camps.rows { lists(camps, row, name, camp) }
    }
  }
}

spec fn lists(camps: Sheet, row: Row, household: Str, site: Str) -> Bool {
  camps.says(row, "household", household) and camps.says(row, "site", site)
}

pub fn Camps.has(self, household: Str, site: Str) -> Bool {
  @by_household.get(household) is some(sites) and sites.has(site)
}

// Returns the households that have a listed site in an ignored column, but not among their camps.
// They're in the order of those rows.
pub fn Camps.households_with_lost_camps(self, camps: Sheet, frame: Frame) -> List<Text> {
  claim if succeeds {
    every name: Text {
      result.has(name) == any row in camps.rows { @loses_camp(camps, row, frame, name) }
    }
  }

  [household, _] = camps.columns(camp_headings)
  var found = Set<Text>()
  for at, row in camps.rows {
    invariant every name: Text {
      found.has(name) == any done in camps.rows[..at] { @loses_camp(camps, done, frame, name) }
    }

    // A row's own site is among its camps, so only the household's column has to be left out.
    owner = row.cells[household]
    has_lost_camp = any column, cell in row.cells {
      column != household and not @has(owner, cell) and frame.district_by_site.has(cell)
    }

    prove every name: Text {
      @loses_camp(camps, row, frame, name) == (name == owner and has_lost_camp)
    }

    if has_lost_camp { _ = found.add(owner) }
  }

  found.keys()
}

// Whether the row is the household's, and another of its cells is a listed site that isn't a camp.
pub spec fn Camps.loses_camp(self, camps: Sheet, row: Row, frame: Frame, household: Str) -> Bool {
  camps.says(row, "household", household) and any column, cell in row.cells {
    camps.headings.find_where(heading => heading == "household") != column
      and frame.district_by_site.has(cell)
      and not @has(household, cell)
  }
}

pub fn Camps.households(self) -> List<Text> { @by_household.keys() }

fn Camps.of(self, household: Str) -> List<Text> {
  if @by_household.get(household) is some(sites) { sites.keys() } else { [] }
}

// Returns the household's camps that are on the list of sites.
pub fn Camps.listed(self, household: Str, frame: Frame) -> List<Text> {
  @of(household).filter(site => frame.district_of(site) is not none)
}

// Returns the household's camps that aren't on the list of sites, and so can't be drawn.
pub fn Camps.unlisted(self, household: Str, frame: Frame) -> List<Text> {
  @of(household).filter(site => frame.district_of(site) is none)
}

pub fn Camps.has_in_stratum(self, household: Str, stratum: Str, frame: Frame) -> Bool {
  @by_household.get(household) is some(sites)
    and sites.any(site => frame.is_in_stratum(site, stratum))
}

// Counts the household's listed camps in each district, which is all that its chance depends on.
pub fn Camps.by_stratum(self, household: Str, frame: Frame) -> List<StratumCamps> {
  claim @is_tally(household, frame, result)

  counts = count_each(@of(household).filter_map(site => frame.district_name(site)))
  prove every name: Text {
    (counts.get(name) else 0) == @count_in(household, frame, name)
  } by {
    one_for_each_site(frame, @of(household), name)
  }

  var strata = Map<Text, StratumCamps>()
  for name, camps in counts {
    invariant every key, group in strata { group.name == key }
    invariant every _, group in strata {
      every _, other in frame.districts {
        if other.stratum.name == group.name { other.stratum.districts == group.districts }
      }
    }

    invariant every _, group in strata { group.used.all_distinct(used => used.name) }
    invariant every _, group in strata {
      every used in group.used {
        not _rest.has(used.name) and counts.get(used.name) == used.camps
      }
    }

    invariant every _, group in strata {
      every used in group.used { is_in_frame(frame, group, used) }
    }

    invariant every done, _ in counts {
      _rest.has(done)
        or frame.districts.get(done) is some(home)
          and strata.get(home.stratum.name) is some(group)
          and any used in group.used { used.name == done }
    }

    district = frame.districts[name]
    empty = StratumCamps {
      name: district.stratum.name,
      districts: district.stratum.districts,
      used: [],
    }

    edit stratum = strata.get_or_insert(district.stratum.name, empty)
    stratum.used.push(DistrictCamps { name, sites: district.sites, camps })
  }

  prove every _, group in strata { strata.values().has(group) }
  prove every name, _ in frame.districts {
    if @count_in(household, frame, name) > 0 { counts.has(name) }
  }

  prove every name, _ in counts {
    any group in strata.values() {
      any used in group.used { used.name == name }
    }
  }

  strata.values()
}

// Whether `strata` counts each of the household's listed camps once, where the frame has it, and
// counts nothing else.
pub spec fn Camps.is_tally(self, household: Str, frame: Frame, strata: [StratumCamps]) -> Bool {
  strata.all_distinct(stratum => stratum.name)
    and every stratum in strata { stratum.used.all_distinct(used => used.name) }
    and every stratum in strata {
      every used in stratum.used {
        is_in_frame(frame, stratum, used) and used.camps == @count_in(household, frame, used.name)
      }
    }
    and every name, _ in frame.districts {
      if @count_in(household, frame, name) > 0 {
        any stratum in strata {
          any used in stratum.used { used.name == name }
        }
      }
    }
}

// The number of the household's camps that are listed in the district.
spec fn Camps.count_in(self, household: Str, frame: Frame, district: Text) -> Int {
  sites = @by_household.get(household) else return 0
  sites.keys().count(site => frame.district_name(site) == district)
}

// Whether the frame has this district in this stratum, with the same two draws.
spec fn is_in_frame(frame: Frame, stratum: StratumCamps, used: DistrictCamps) -> Bool {
  frame.districts.get(used.name) is some(district)
    and district.sites == used.sites
    and district.stratum.name == stratum.name
    and district.stratum.districts == stratum.districts
}
