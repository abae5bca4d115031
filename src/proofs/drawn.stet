// Shows that the counts which `problem_with` compares tell the samples from any other sets of
// sites.
part of drawn

spec fn is_shown(frame: Frame, sites: [Text], district: Text) -> Bool {
  chosen_in(frame.site_places(), district, sites) > 0
}

spec fn is_hidden(frame: Frame, district: Text) -> Bool {
  frame.districts.get(district)?.sites.drawn == 0
}

spec fn shown_in(frame: Frame, sites: [Text], stratum: Text) -> Int {
  frame.district_places()
    .count(place => place.area == stratum and is_shown(frame, sites, place.name))
}

spec fn hidden_in(frame: Frame, stratum: Text) -> Int {
  frame.district_places().count(place => place.area == stratum and is_hidden(frame, place.name))
}

spec fn has_planned_counts(frame: Frame, sites: [Text]) -> Bool {
  every name, district in frame.districts {
    if is_shown(frame, sites, name) {
      chosen_in(frame.site_places(), name, sites) == district.sites.drawn
    }
  }
    and every _, district in frame.districts {
      shown_in(frame, sites, district.stratum.name)
        <= district.stratum.districts.drawn
        <= shown_in(frame, sites, district.stratum.name) + hidden_in(frame, district.stratum.name)
    }
}

proof fn sites_are_counted(frame: Frame, sites: [Text], district: Text) {
  require sites.all_distinct(site => site)
  claim sites.filter_map(site => frame.district_name(site)).count(each => each == district)
    == chosen_in(frame.site_places(), district, sites)

  one_for_each_site(frame, sites, district)
  here = sites.filter(site => frame.district_name(site) == district)
  places = frame.site_places().filter(place => place.area == district and sites.has(place.name))
  filter_is(sites, site => frame.district_name(site) == district)
  filter_is(frame.site_places(), place => place.area == district and sites.has(place.name))
  pigeonhole(places, place => place.name, here)
  pigeonhole(here, name => Place { name, area: district }, places)
}

proof fn samples_have_planned_counts(frame: Frame, sites: [Text]) {
  claim is_sample(frame, sites) == has_planned_counts(frame, sites)

  prove every sample: Sample {
    if sample.follows(frame) { has_planned_counts(frame, sample.sites) }
  } by {
    a_sample_has_planned_counts(frame, sample)
  }

  if has_planned_counts(frame, sites) { planned_counts_make_a_sample(frame, sites) }
}

proof fn a_sample_has_planned_counts(frame: Frame, sample: Sample) {
  require sample.follows(frame)
  claim has_planned_counts(frame, sample.sites)
}

// Districts that draw no sites make up each stratum's shortfall.
proof fn planned_counts_make_a_sample(frame: Frame, sites: [Text]) {
  require has_planned_counts(frame, sites)
  claim is_sample(frame, sites)

  all = frame.district_places()
  places = all.filter(place => is_shown(frame, sites, place.name) or is_hidden(frame, place.name))
  shown = all.filter(place => is_shown(frame, sites, place.name)).map(place => place.name)
  quotas = places.map(place => Int(frame.districts.get(place.name)?.stratum.districts.drawn else 0))
  prove every place in all { shown.has(place.name) == is_shown(frame, sites, place.name) }
  prove every area: Text {
    chosen_in(places, area, shown) == shown_in(frame, sites, area)
  }

  prove every area: Text {
    places.count(place => place.area == area)
      == shown_in(frame, sites, area) + hidden_in(frame, area)
  }

  prove every at, place in places {
    frame.districts.get(place.name) is some(district)
      and district.stratum.name == place.area
      and quotas[at] == district.stratum.districts.drawn
  }

  topping_up_meets_quotas(places, quotas, shown)
  districts = topped_up(places, quotas, shown)
  prove every area: Text {
    chosen_in(all, area, districts) == chosen_in(places, area, districts)
  }

  prove every _, district in frame.districts {
    chosen_in(places, district.stratum.name, districts) == district.stratum.districts.drawn
  }

  prove Sample { districts, sites }.follows(frame)
}

// The plan draws something in a drawn site's district, and in its stratum.
pub proof fn drawn_sites_are_drawable(frame: Frame, sites: [Text]) {
  require is_sample(frame, sites)
  claim every site in sites {
    if frame.district_of(site) is some(district) {
      district.stratum.districts.drawn > 0 and district.sites.drawn > 0
    }
  }
}
