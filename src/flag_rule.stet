// Says which interviews should be flagged. None of this runs.
part of flags

// Whether the interview, as one of `interviews`, should have no flag.
pub spec fn fits_plan(
  frame: Frame,
  camps: Camps,
  interviews: [Interview],
  interview: Interview,
) -> Bool {
  is_possible_alone(frame, camps, interview)
    and frame.district_of(interview.site) is some(district)
    and has_room(
      frame,
      district,
      visited_districts(frame, camps, interviews),
      visited_sites(frame, camps, interviews),
    )
}

// Whether the interview is at one of its household's camps, and the plan can draw that site.
pub spec fn is_possible_alone(frame: Frame, camps: Camps, interview: Interview) -> Bool {
  camps.has(interview.household, interview.site)
    and frame.district_of(interview.site) is some(district)
    and district.stratum.districts.drawn > 0
    and district.sites.drawn > 0
}

// Whether the plan draws enough for the `sites` in this district and the `districts` in its
// stratum.
pub spec fn has_room(frame: Frame, district: District, districts: [Text], sites: [Text]) -> Bool {
  chosen_in(frame.site_places(), district.name, sites) <= district.sites.drawn
    and chosen_in(frame.district_places(), district.stratum.name, districts)
      <= district.stratum.districts.drawn
}

// The sites that have an interview that's possible by itself.
pub spec fn visited_sites(frame: Frame, camps: Camps, interviews: [Interview]) -> [Text] {
  claim every site in result {
    any interview in interviews {
      interview.site == site and is_possible_alone(frame, camps, interview)
    }
  }

  claim every interview in interviews {
    if is_possible_alone(frame, camps, interview) { result.has(interview.site) }
  }

  interviews
    .filter(interview => is_possible_alone(frame, camps, interview))
    .map(interview => interview.site)
}

pub spec fn visited_districts(frame: Frame, camps: Camps, interviews: [Interview]) -> [Text] {
  claim every name in result {
    any site in visited_sites(frame, camps, interviews) { frame.district_name(site) == name }
  }

  claim every site in visited_sites(frame, camps, interviews) {
    if frame.district_name(site) is some(name) { result.has(name) }
  }

  visited_sites(frame, camps, interviews).filter_map(site => frame.district_name(site))
}
