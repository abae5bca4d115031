part of camps

// A district comes up once for each of the sites that's listed in it.
pub proof fn one_for_each_site(frame: Frame, sites: [Text], district: Text) {
  claim sites.filter_map(site => frame.district_name(site)).count(each => each == district)
    == sites.count(site => frame.district_name(site) == district)
  decreases sites.size

  if sites.size > 0 { one_for_each_site(frame, sites[..sites.size - 1], district) }
}

// One camp that can be drawn puts its household within reach.
pub proof fn drawable_camp_is_tallied(
  camps: Camps,
  household: Text,
  site: Text,
  frame: Frame,
  strata: [StratumCamps],
) {
  require camps.is_tally(household, frame, strata), camps.has(household, site)
  require frame.district_of(site) is some(district)
    and district.stratum.districts.drawn > 0
    and district.sites.drawn > 0
  claim is_reachable(strata)
}
