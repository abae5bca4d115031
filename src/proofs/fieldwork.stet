part of fieldwork

// An area either has no unflagged interview, or had room for all that were possible by themselves.
proof fn unflagged_have_room(
  frame: Frame,
  camps: Camps,
  interviews: [Interview],
  kept: [Interview],
  district: District,
) {
  require every interview in kept {
    interviews.has(interview) and fits_plan(frame, camps, interviews, interview)
  }

  require frame.districts.get(district.name) == district
  claim has_room(
    frame,
    district,
    visited_districts(frame, camps, kept),
    visited_sites(frame, camps, kept),
  )

  (sites, all_sites) = (visited_sites(frame, camps, kept), visited_sites(frame, camps, interviews))
  districts = visited_districts(frame, camps, kept)
  all_districts = visited_districts(frame, camps, interviews)
  fewer_chosen(frame.site_places(), district.name, sites, all_sites)
  fewer_chosen(frame.district_places(), district.stratum.name, districts, all_districts)
  prove every site in sites {
    frame.district_of(site) is some(home) and has_room(frame, home, all_districts, all_sites)
  }

  prove every name in districts {
    frame.districts.get(name) is some(home) and has_room(frame, home, all_districts, all_sites)
  }

  prove chosen_in(frame.site_places(), district.name, sites) <= district.sites.drawn
}
