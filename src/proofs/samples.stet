// Builds a whole sample around some places that the plan has room for.
part of samples

// For each district, how many districts its stratum draws.
spec fn district_quotas(frame: Frame) -> [Int] {
  frame.district_places()
    .map(place => Int(frame.districts.get(place.name)?.stratum.districts.drawn else 0))
}

// For each site, how many sites its district draws if the `districts` are drawn.
spec fn site_quotas(frame: Frame, districts: [Text]) -> [Int] {
  frame.site_places().map(place => if districts.has(place.area) {
    Int(frame.districts.get(place.area)?.sites.drawn else 0)
  } else {
    0
  })
}

// A sample that has these places, and as many others as the plan calls for.
pub spec fn sample_around(frame: Frame, districts: [Text], sites: [Text]) -> Sample {
  drawn = topped_up(frame.district_places(), district_quotas(frame), districts)
  Sample {
    districts: drawn,
    sites: topped_up(frame.site_places(), site_quotas(frame, drawn), sites),
  }
}

proof fn districts_are_topped_up(frame: Frame, districts: [Text]) {
  require every _, district in frame.districts {
    chosen_in(frame.district_places(), district.stratum.name, districts)
      <= district.stratum.districts.drawn
  }

  spec drawn = topped_up(frame.district_places(), district_quotas(frame), districts)
  claim every name in districts { drawn.has(name) }
  claim every _, district in frame.districts {
    chosen_in(frame.district_places(), district.stratum.name, drawn)
      == district.stratum.districts.drawn
  }

  (places, quotas) = (frame.district_places(), district_quotas(frame))
  prove every _, district in frame.districts {
    places.count(place => place.area == district.stratum.name) == district.stratum.districts.size
  }

  prove every at, place in places {
    frame.districts.get(place.name) is some(district)
      and district.stratum.name == place.area
      and quotas[at] == district.stratum.districts.drawn
  }

  topping_up_meets_quotas(places, quotas, districts)
}

proof fn sites_are_topped_up(frame: Frame, districts: [Text], sites: [Text]) {
  require every name, district in frame.districts {
    chosen_in(frame.site_places(), name, sites)
      <= if districts.has(name) { district.sites.drawn } else { 0 }
  }

  spec drawn = topped_up(frame.site_places(), site_quotas(frame, districts), sites)
  claim every site in sites { drawn.has(site) }
  claim every name, district in frame.districts {
    chosen_in(frame.site_places(), name, drawn)
      == if districts.has(name) { district.sites.drawn } else { 0 }
  }

  (places, quotas) = (frame.site_places(), site_quotas(frame, districts))
  prove every name, district in frame.districts {
    places.count(place => place.area == name) == district.sites.size
  }

  prove every at, place in places {
    frame.districts.get(place.area) is some(district)
      and quotas[at] == if districts.has(place.area) { district.sites.drawn } else { 0 }
  }

  topping_up_meets_quotas(places, quotas, sites)
}

pub proof fn sample_around_follows(frame: Frame, districts: [Text], sites: [Text]) {
  require every _, district in frame.districts { has_room(frame, district, districts, sites) }
  require every site in sites {
    if frame.district_name(site) is some(name) { districts.has(name) }
  }

  spec sample = sample_around(frame, districts, sites)
  claim sample.follows(frame)
  claim every site in sites { sample.sites.has(site) }

  districts_are_topped_up(frame, districts)
  prove every name, _ in frame.districts {
    sample.districts.has(name) or chosen_in(frame.site_places(), name, sites) == 0
  }

  sites_are_topped_up(frame, sample.districts, sites)
}
