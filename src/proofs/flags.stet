// Lemmas that tie `Visits` to the rule for flags.
part of flags

spec fn has_place(by_area: Map<Text, Set<Text>>, area: Text, name: Text) -> Bool {
  by_area.get(area) is some(names) and names.has(name)
}

// Whether `by_area` has each of the `chosen` places under its own area, and nothing else.
spec fn groups(by_area: Map<Text, Set<Text>>, places: [Place], chosen: [Text]) -> Bool {
  opaque
  every area: Text {
    every name: Text {
      has_place(by_area, area, name) == (chosen.has(name) and places.has(Place { name, area }))
    }
  }
}

// Whether `after` has just what `before` has, and the place.
spec fn adds(before: Map<Text, Set<Text>>, after: Map<Text, Set<Text>>, place: Place) -> Bool {
  opaque
  every area: Text {
    every name: Text {
      has_place(after, area, name)
        == (has_place(before, area, name) or Place { name, area } == place)
    }
  }
}

spec fn Visits.are_of(self, frame: Frame, camps: Camps, interviews: [Interview]) -> Bool {
  groups(@sites_by_district, frame.site_places(), visited_sites(frame, camps, interviews))
    and groups(
      @districts_by_stratum,
      frame.district_places(),
      visited_districts(frame, camps, interviews),
    )
}

proof fn adding_a_place(
  before: Map<Text, Set<Text>>,
  after: Map<Text, Set<Text>>,
  places: [Place],
  chosen: [Text],
  place: Place,
) {
  require groups(before, places, chosen), adds(before, after, place)
  require places.all_distinct(each => each.name), places.has(place)
  claim groups(after, places, chosen + [place.name])
}

// One step of `Visits.new`, which adds the last of the interviews if it's possible by itself.
proof fn adding_an_interview(
  before: Visits,
  after: Visits,
  frame: Frame,
  camps: Camps,
  interviews: [Interview],
  at: Int,
) {
  require 0 <= at < interviews.size, before.are_of(frame, camps, interviews[..at])
  require if is_possible_alone(frame, camps, interviews[at]) {
    frame.district_of(interviews[at].site) is some(district)
      and adds(before.sites_by_district, after.sites_by_district, Place {
        name: interviews[at].site,
        area: district.name,
      })
      and adds(before.districts_by_stratum, after.districts_by_stratum, Place {
        name: district.name,
        area: district.stratum.name,
      })
  } else {
    identical(after, before)
  }

  claim after.are_of(frame, camps, interviews[..at + 1])

  site = interviews[at].site
  sites = visited_sites(frame, camps, interviews[..at])
  districts = visited_districts(frame, camps, interviews[..at])
  if is_possible_alone(frame, camps, interviews[at]) and frame.district_of(site) is some(district) {
    prove visited_sites(frame, camps, interviews[..at + 1]) == sites + [site]
    adding_a_place(
      before.sites_by_district,
      after.sites_by_district,
      frame.site_places(),
      sites,
      Place { name: site, area: district.name },
    )

    // Its district joins the stratum's in the same way.
    adding_a_place(
      before.districts_by_stratum,
      after.districts_by_stratum,
      frame.district_places(),
      districts,
      Place { name: district.name, area: district.stratum.name },
    )
  }
}

proof fn group_has_the_chosen(
  by_area: Map<Text, Set<Text>>,
  places: [Place],
  chosen: [Text],
  area: Text,
) {
  require groups(by_area, places, chosen), places.all_distinct(each => each.name)
  claim if by_area.get(area) is some(names) { names.size == chosen_in(places, area, chosen) }

  if by_area.get(area) is some(names) { set_counts_chosen(places, area, chosen, names) }
}

// The sizes that `Visits.flag_excess` compares are the counts that the rule speaks of.
proof fn visits_are_counted(
  visits: Visits,
  frame: Frame,
  camps: Camps,
  interviews: [Interview],
  district: District,
) {
  require visits.are_of(frame, camps, interviews)

  spec sites = visited_sites(frame, camps, interviews)
  spec districts = visited_districts(frame, camps, interviews)
  claim if visits.sites_by_district.get(district.name) is some(names) {
    names.size == chosen_in(frame.site_places(), district.name, sites)
  }

  claim if visits.districts_by_stratum.get(district.stratum.name) is some(names) {
    names.size == chosen_in(frame.district_places(), district.stratum.name, districts)
  }

  group_has_the_chosen(visits.sites_by_district, frame.site_places(), sites, district.name)

  // The same goes for the stratum's districts.
  group_has_the_chosen(
    visits.districts_by_stratum,
    frame.district_places(),
    districts,
    district.stratum.name,
  )
}
